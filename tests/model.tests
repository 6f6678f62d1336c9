// Judges summaries by the rules in NOTES.md, in the plainest way. It shares no code with the
// package.

import activity { Event, Options, Sentence, Summary, summarize }
import ../helpers { sample_actions }

// With few of each, generated events often overlap. Ana is both an actor and an object.
type Who = ana | ben | cy | di
type Did = edit_it | like | mention | close | reopen
type What = plan | budget | ana | notes

fn event_for(who: Who, did: Did, what: What) -> Event {
  Event { actor: who.name, action: did.name.trim_suffix("_it"), object: what.name }
}

fn is_sensitive(action: Str) -> Bool { action == "close" or action == "reopen" }

fn importance(action: Str) -> Int {
  if action == "mention" { 1 } else { 0 }
}

// Says whether one sentence could honestly tell just these events.
fn can_be_one_sentence(events: [Event], positions: [Size]) -> Bool {
  own = positions.map(position => events[position])
  for a in own {
    for b in own {
      if not own.has(Event { actor: a.actor, action: own[0].action, object: b.object }) {
        return false
      }

      if a.action != b.action { return false }
    }
  }

  if not is_sensitive(own[0].action) { return true }
  for position, event in events {
    is_between = positions.any(p => p < position) and positions.any(p => p > position)
    is_on_same_object = own.any(each => each.object == event.object)
    if is_between and is_on_same_object and not positions.has(position) { return false }
  }

  true
}

// Reads "you and ana" back as ids.
fn ids_in(list: Str, reader: Text) -> List<Text> {
  names = list.replace(" and ", ", ").split_text(", ").map(name => copy name)
  expect not names.has(reader)
  names
    .map(name => if name is "You" | "you" | "yourself" { copy reader } else { copy name })
    .sorted()
}

fn expect_text_matches(sentence: Sentence, reader: Str) {
  wording = sample_actions()[sentence.action].verb
  is_singular = sentence.actors.size == 1 and sentence.actors[0] != reader
  verb = if is_singular { wording.singular } else { wording.plural }
  (who, what) = sentence.text.trim_suffix(".").cut_text(" {verb} ")
  expect ids_in(who, reader) == sentence.actors.sorted()
  expect ids_in(what else panic("no verb"), reader) == sentence.objects.sorted()
}

fn expect_honest(events: [Event], sentence: Sentence) {
  expect can_be_one_sentence(events, sentence.events) and sentence.events.is_sorted()
  var actors = List<Text>(), objects = List<Text>()
  for position in sentence.events {
    expect events[position].action == sentence.action
    actors.push_unique(events[position].actor)
    objects.push_unique(events[position].object)
  }

  expect sentence.actors == actors and sentence.objects == objects
}

fn expect_covered_once(events: [Event], summary: Summary) {
  var covered = summary.sentences.flat_map(sentence => sentence.events)
  if summary.closing_count is some(count) {
    expect count.text.contains("{count.events.size} ") and not count.events.is_empty()
    covered.extend(count.events)
  }

  expect covered.sorted() == List.filled_by(events.size, position => position)
}

fn expect_good_pair(events: [Event], earlier: Sentence, later: Sentence) {
  expect importance(earlier.action) >= importance(later.action)
  expect not can_be_one_sentence(events, earlier.events + later.events)
  if not (is_sensitive(earlier.action) and is_sensitive(later.action)) { return }
  for a in earlier.events {
    for b in later.events { expect events[a].object != events[b].object or a < b }
  }
}

fn expect_fair_to_leave_out(events: [Event], sentence: Sentence, left_out: Size) {
  event = events[left_out]
  expect importance(sentence.action) >= importance(event.action)
  if is_sensitive(sentence.action) and is_sensitive(event.action) {
    expect sentence.events.all(told => events[told].object != event.object or told > left_out)
  }
}

fn expect_rules_hold(events: [Event], max_sentences: Size) {
  summary =
    summarize(events, sample_actions(), Options { reader: "ana", max_sentences, max_names: 9 })
  expect_covered_once(events, summary)
  expect summary.sentences.size <= max_sentences
  expect summary.closing_count is none or summary.sentences.size == max_sentences
  for index, sentence in summary.sentences {
    expect_honest(events, sentence)
    expect_text_matches(sentence, "ana")
    for later in summary.sentences[index + 1..] { expect_good_pair(events, sentence, later) }
    if summary.closing_count is some(count) {
      for position in count.events { expect_fair_to_leave_out(events, sentence, position) }
    }
  }
}

test "the rules hold for any events and any limit" (steps: List<(Who, Did, What)>, limit: Size) {
  events = steps.map(((who, did, what)) => event_for(who, did, what))
  expect_rules_hold(events, limit)
  expect_rules_hold(events, events.size)
}

test "the rules hold when nearly everything is order-sensitive" (steps: List<(Bool, u8, What)>) {
  events = steps.map(((is_ana, roll, what)) => {
    event_for(if is_ana { :ana } else { :ben }, if roll % 5 == 4 { :reopen } else { :close }, what)
  })

  expect_rules_hold(events, events.size)
}

test "the rules hold for every way that three people can edit four things" {
  for pattern in 0..1 << 12 {
    var events = List<Event>()
    for cell in 0..12 {
      if ((pattern >> cell) & 1) == 1 {
        events.push(event_for(Who.all[cell / 4], :edit_it, What.all[cell % 4]))
      }
    }

    expect_rules_hold(events, 12)
  }
}

test "the rules hold for every history of four events among two people and two things" {
  var kinds = List<Event>()
  for who in Who.all[..2] {
    for did in [Did.like, Did.close, Did.reopen] {
      for what in What.all[..2] { kinds.push(event_for(who, did, what)) }
    }
  }

  for history in 0..kinds.size.pow(4) {
    expect_rules_hold(List.filled_by(4, at => kinds[history / kinds.size.pow(at) % kinds.size]), 4)
  }
}

// The proofs are only as good as the rules, so this tries one on sentences made by hand.

import ./helpers { sample_actions }

fn sentence(actor: Str, action: Str, object: Str, position: Size) -> Sentence {
  Sentence { text: "", actors: [actor], action, objects: [object], events: [position] }
}

const closed = sentence("Ben", "close", "a", 0)
const reopened = sentence("Di", "reopen", "a", 1)
const edited = sentence("Cy", "edit", "z", 2)
const history: List<Sentence> = [closed, reopened, edited]

test "a change needs the one that undid it, and nothing else" {
  claim not has_all_it_needs([closed, edited], history, sample_actions())
  claim has_all_it_needs([reopened], history, sample_actions())
  claim has_all_it_needs([closed, reopened], history, sample_actions())
}

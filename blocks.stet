// Groups events whose order doesn't matter.
//
// Each action makes a graph that links its actors to their objects. A block is some actors and some
// objects that are all linked to each other, so one sentence can tell it. Finding the largest block
// is NP-hard, so we only try the one around each node, and take the largest of those first.
// A block is only measured again when its turn comes, so one that has grown since may go later than
// its size deserves.

part proofs/blocks

import ./activity { Event }
import ./groups { is_complete, times_in }
import ./rules/terms { is_ascending }

type Side = actor | object

// An actor or an object of one action, as an index into `Graph.neighbors`.
type Node = Size

// The action, the side and the id that a node stands for.
type Label = (Text, Side, Text)

// Only holds the links that aren't in a group yet.
type Graph {
  neighbors: List<Set<Node>> = [],
  events_on_link: Map<(Node, Node), List<Size>> = Map(),
  // These tie each link to the events that made it, for the proofs alone.
  labels: ProofOnly<List<Label>> = proof_only([]),
  events: ProofOnly<List<Event>>,
}

// Every node in `near` is linked to every node in `far`. Either may be the actors.
type Block { near: List<Node>, far: List<Node> }

// A node, and the size that the block around it had when we last looked.
type Candidate { seed: Node, size: i128 }

// Splits the events at these positions into groups, each of which is a rising list of positions.
// Events that repeat each other go in the same group.
pub fn group_into_blocks(events: [Event], positions: [Size]) -> List<List<Size>> {
  proved require every position in positions { position < events.size }
  claim every group in result { is_complete(group, events) and is_ascending(group) }
  claim every group in result { positions.has(group[0]) }
  claim every position: Size { times_in(result, position) == positions.count_of(position) }

  var graph = Graph.of(events, positions), groups = List<List<Size>>()
  spec start = graph
  candidates = graph.candidates()
  spec first_candidates = candidates
  var queue = Heap.of(candidates, is_better)
  while queue.pop(is_better) is some(candidate) {
    // Each group can be told, and each event is either in a group or still on its link.
    invariant every group in groups { is_complete(group, events) and is_ascending(group) }
    invariant every position: Size {
      times_in(groups, position) + graph.times_left(position) == positions.count_of(position)
    }

    invariant every waiting in queue.items() { waiting.seed < graph.neighbors.size }
    invariant graph.keeps_twins_of(start)
    invariant every first in first_candidates {
      graph.is_alone(first.seed) or any waiting in queue.items() { waiting.seed == first.seed }
    }

    // A candidate only goes back in the queue if it has shrunk.
    decreases queue.items().sum(waiting => max(waiting.size, 0) + 1)

    block = graph.block_around(candidate.seed) else continue
    if block.size() < candidate.size {
      // An earlier group took part of this block, so another may be larger now.
      queue.push(Candidate { seed: candidate.seed, size: block.size() }, is_better)
    } else {
      groups.push(graph.remove(block))
    }
  }

  // No event is left behind: each seed has lost all its links, and so have its twins.
  prove every node in 0..graph.neighbors.size { graph.is_alone(node) }
  groups
}

fn is_better(a: Candidate, b: Candidate) -> Bool { (b.size, a.seed) < (a.size, b.seed) }

fn Block.size(self) -> i128 { @near.size * @far.size }

fn link(a: Node, b: Node) -> (Node, Node) { (min(a, b), max(a, b)) }

fn Graph.of(events: [Event], positions: [Size]) -> Graph {
  proved require every position in positions { position < events.size }
  claim result.is_valid() and result.events == events
  claim every position: Size { result.times_left(position) == positions.count_of(position) }

  var graph = Graph { events: proof_only(events) }, nodes = Map<Label, Node>()
  for position in positions {
    event = events[position]
    actor = graph.node_for((event.action, :actor, event.actor), edit nodes)
    object = graph.node_for((event.action, :object, event.object), edit nodes)
    graph.add(actor, object, position)
  }

  graph
}

// Returns the node with this label, which is added if it's new.
fn Graph.node_for(edit self, label: Label, edit nodes: Map<Label, Node>) -> Node {
  proved require @is_valid() and @is_indexed_by(nodes)
  claim @is_valid() and @is_indexed_by(nodes) and @events == old @events
  claim result < @labels.size and @labels[result] == label and (old @labels).is_prefix_of(@labels)
  claim identical(@events_on_link, old @events_on_link)

  node = nodes.get_or_insert(label, @neighbors.size)
  if node == @neighbors.size {
    @neighbors.push(Set())
    @labels = proof_only(@labels + [label])
  }

  node
}

fn Graph.add(edit self, actor: Node, object: Node, position: Size) {
  proved require @is_valid() and @joins(position, actor, object)
  claim @is_valid() and @labels == old @labels and @events == old @events
  claim every other: Size {
    @times_left(other) == (old self).times_left(other) + Int(other == position)
  }

  @neighbors[actor].add(object)
  @neighbors[object].add(actor)
  @events_on_link.get_or_insert(link(actor, object), []).push(position)
}

// Nodes with the same neighbors always end up in the same blocks, so one stands for them all.
// Otherwise each of a photo's thousand admirers would be compared with all the others.
fn Graph.candidates(self) -> List<Candidate> {
  proved require @is_valid()
  claim every candidate in result { candidate.seed < @neighbors.size }
  claim every node in 0..@neighbors.size { @has_stand_in(node, result) }

  var seen = Set<List<Node>>(), candidates = List<Candidate>()
  for seed, neighbors in @neighbors {
    invariant every candidate in candidates { candidate.seed < @neighbors.size }
    invariant every node in 0..seed { @has_stand_in(node, candidates) }
    invariant every list in seen {
      list.size == 0 or any candidate in candidates { @has_neighbors(candidate.seed, list) }
    }

    list = neighbors.keys().sorted()
    prove @has_neighbors(seed, list)
    prove if list.size == 0 { @is_alone(seed) }
    prove if seen.has(list) { @has_stand_in(seed, candidates) }
    if seen.put(list) and @block_around(seed) is some(block) {
      candidates.push(Candidate { seed, size: block.size() })
      prove @are_twins(seed, candidates[candidates.size - 1].seed)
    }

    prove @has_stand_in(seed, candidates)
  }

  candidates
}

// Returns the seed's neighbors, and every node that's linked to them all, or none if it has none.
fn Graph.block_around(self, seed: Node) -> Block? {
  proved require @is_valid() and seed < @neighbors.size
  claim (result is none) == @is_alone(seed)
  claim if result is some(block) {
    @has_block(block)
      and block.near.has(seed)
      and @has_neighbors(seed, block.far)
      and @respects_twins(block)
  }

  wanted = @neighbors[seed]
  far = wanted.keys()
  rarest = try far.min_by(node => @neighbors[node].size)
  near = @neighbors[rarest].keys().filter(node => @neighbors[node].has_all(wanted))

  // Searching the rarest node's neighbors misses nothing, since that node is one of `far`.
  prove @has_neighbors(seed, far)
  prove @is_linked(seed, rarest)
  prove every node in 0..@neighbors.size {
    if @is_linked_to_all(node, far) { @is_linked(node, rarest) and @is_linked(rarest, node) }
  }

  prove every node in 0..@neighbors.size {
    if @is_linked_to_all(node, far) { @neighbors[node].has_all(wanted) }
  }

  prove every node in 0..@neighbors.size {
    if @is_linked(rarest, node) { @neighbors[rarest].keys().has(node) }
  }

  prove every node in 0..@neighbors.size { near.has(node) == @is_linked_to_all(node, far) }
  proof twins_stay_together(self, seed, Block { near, far })
  Block { near, far }
}

// Removes a block's links, and returns the positions of their events.
fn Graph.remove(edit self, block: Block) -> List<Size> {
  proved require @is_valid() and @has_block(block)
  claim @is_valid() and @labels == old @labels and @events == old @events
  claim is_complete(result, @events) and is_ascending(result)
  claim @is_rest_of(old self, block.near, block.far)
  claim every position: Size {
    @times_left(position) + result.count_of(position) == (old self).times_left(position)
  }

  var positions = List<Size>()
  for row, a in block.near {
    invariant @is_rest_of(old self, block.near[..row], block.far)
    invariant @are_events_of(positions, block.near[..row], block.far)
    invariant every position: Size {
      @times_left(position) + positions.count_of(position) == (old self).times_left(position)
    }

    positions.append(@remove_links(a, block.far))
  }

  positions.sort()
  proof block_is_complete(old self, block, positions)
  positions
}

fn Graph.remove_links(edit self, a: Node, far: [Node]) -> List<Size> {
  proved require @is_valid() and far.all_distinct(b => b) and every b in far { @is_linked(a, b) }
  claim @is_valid() and @labels == old @labels and @events == old @events
  claim @is_rest_of(old self, [a], far)
  claim @are_events_of(result, [a], far)
  claim every position: Size {
    @times_left(position) + result.count_of(position) == (old self).times_left(position)
  }

  var positions = List<Size>()
  for column, b in far {
    invariant @is_rest_of(old self, [a], far[..column])
    invariant @are_events_of(positions, [a], far[..column])

    positions.append(@remove_link(a, b))
  }

  positions
}

fn Graph.remove_link(edit self, a: Node, b: Node) -> List<Size> {
  proved require @is_valid() and @is_linked(a, b)
  claim @is_valid() and @labels == old @labels and @events == old @events
  claim @is_rest_of(old self, [a], [b])
  claim result.size > 0 and every position in result { @joins(position, a, b) }
  claim every position: Size {
    @times_left(position) + result.count_of(position) == (old self).times_left(position)
  }

  @neighbors[a].swap_remove(b)
  @neighbors[b].swap_remove(a)
  @events_on_link.swap_remove(link(a, b)) else panic("a link has no events")
}

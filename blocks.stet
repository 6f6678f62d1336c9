// Groups events whose order doesn't matter.
//
// Each action makes a graph that links its actors to their objects. A block is some actors and some
// objects that are all linked to each other, so one sentence can tell it. Finding the largest block
// is NP-hard, so we only try the one around each node, and take the largest of those first.

import ./activity { Event }

type Side = actor | object

// An actor or an object of one action, as an index into `Graph.neighbors`.
type Node = Size

// Only holds the links that aren't in a group yet.
type Graph {
  neighbors: List<Set<Node>> = [],
  events_on_link: Map<(Node, Node), List<Size>> = Map(),
}

// Every node in `near` is linked to every node in `far`. Either may be the actors.
type Block { near: List<Node>, far: List<Node> }

// A node, and the size that the block around it had when we last looked.
type Candidate { seed: Node, size: Int }

// Splits the events at these positions into groups, each of which is a rising list of positions.
// Events that repeat each other go in the same group.
pub fn find_groups(events: [Event], positions: [Size]) -> List<List<Size>> {
  var graph = Graph.of(events, positions), groups = List<List<Size>>()
  var queue = Heap.of(graph.candidates(), is_better)
  while queue.pop(is_better) is some(candidate) {
    block = graph.block_around(candidate.seed) else continue
    if block.size() < candidate.size {
      // An earlier group took part of this block, so another may be larger now.
      queue.push(Candidate { seed: candidate.seed, size: block.size() }, is_better)
    } else {
      groups.push(graph.remove(block))
    }
  }

  groups
}

fn is_better(a: Candidate, b: Candidate) -> Bool { (b.size, a.seed) < (a.size, b.seed) }

fn Block.size(self) -> Int { @near.size * @far.size }

fn link(a: Node, b: Node) -> (Node, Node) { (min(a, b), max(a, b)) }

fn Graph.of(events: [Event], positions: [Size]) -> Graph {
  var graph = Graph {}, nodes = Map<(Text, Side, Text), Node>()
  for position in positions {
    event = events[position]
    actor = nodes.get_or_insert((event.action, :actor, event.actor), nodes.size)
    object = nodes.get_or_insert((event.action, :object, event.object), nodes.size)
    graph.neighbors.grow_to(nodes.size, Set())
    graph.neighbors[actor].add(object)
    graph.neighbors[object].add(actor)
    graph.events_on_link.get_or_insert(link(actor, object), []).push(position)
  }

  graph
}

// Nodes with the same neighbors always end up in the same blocks, so one stands for them all.
// Otherwise each of a photo's thousand admirers would be compared with all the others.
fn Graph.candidates(self) -> List<Candidate> {
  var seen = Set<List<Node>>(), candidates = List<Candidate>()
  for seed, neighbors in @neighbors {
    if seen.put(neighbors.keys().sorted()) and @block_around(seed) is some(block) {
      candidates.push(Candidate { seed, size: block.size() })
    }
  }

  candidates
}

// Returns the seed's neighbors, and every node that's linked to them all, or none if it has none.
fn Graph.block_around(self, seed: Node) -> Block? {
  wanted = @neighbors[seed]
  far = wanted.keys()
  rarest = try far.min_by(node => @neighbors[node].size)
  near = @neighbors[rarest].keys().filter(node => @neighbors[node].has_all(wanted))
  Block { near, far }
}

// Removes a block's links, and returns the positions of their events.
fn Graph.remove(edit self, block: Block) -> List<Size> {
  var positions = List<Size>()
  for a in block.near {
    for b in block.far {
      @neighbors[a].swap_remove(b)
      @neighbors[b].swap_remove(a)
      positions.append(@events_on_link.swap_remove(link(a, b)) else panic("a link has no events"))
    }
  }

  positions.sort()
  positions
}

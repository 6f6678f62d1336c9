// The terms and lemmas that the proofs in blocks.stet use.

part of blocks

spec fn Graph.is_linked(self, a: Int, b: Int) -> Bool {
  0 <= a < @neighbors.size and 0 <= b < @neighbors.size and @neighbors[a].has(b)
}

spec fn Graph.is_alone(self, node: Int) -> Bool {
  every other in 0..@neighbors.size { not @is_linked(node, other) }
}

// One of the nodes is this event's actor, and the other is its object.
spec fn Graph.joins(self, position: Size, a: Node, b: Node) -> Bool {
  position < @events.size
    and a < @labels.size
    and b < @labels.size
    and @labels[a].1 != @labels[b].1
    and is_in_event(@labels[a], @events[position])
    and is_in_event(@labels[b], @events[position])
}

spec fn is_in_event(label: Label, event: Event) -> Bool {
  label.0 == event.action and label.2 == if label.1 is :actor { event.actor } else { event.object }
}

// Links go both ways, and each holds some events, all of which join its two nodes.
spec fn Graph.is_valid(self) -> Bool {
  @labels.size == @neighbors.size
    and (every a, neighbors in @neighbors {
      every b in neighbors { @is_linked(b, a) and @events_on_link.has(link(a, b)) }
    })
    and every ends, positions in @events_on_link {
      ends.0 < ends.1
        and @is_linked(ends.0, ends.1)
        and positions.size > 0
        and every position in positions { @joins(position, ends.0, ends.1) }
    }
}

spec fn Graph.is_indexed_by(self, nodes: Map<Label, Node>) -> Bool {
  every label, node in nodes { node < @labels.size and @labels[node] == label }
}

// How many times the links hold this event.
spec fn Graph.times_left(self, position: Size) -> Int {
  @events_on_link.values().sum(positions => positions.count_of(position))
}

spec fn Graph.has_block(self, block: Block) -> Bool {
  block.near.size > 0
    and block.far.size > 0
    and block.near.all_distinct(a => a)
    and block.far.all_distinct(b => b)
    and every a in block.near {
      every b in block.far { @is_linked(a, b) }
    }
}

// This is the earlier graph without its links between `near` and `far`.
spec fn Graph.is_rest_of(self, earlier: Graph, near: [Node], far: [Node]) -> Bool {
  @neighbors.size == earlier.neighbors.size and every a in 0..@neighbors.size {
    every b in 0..@neighbors.size {
      @is_linked(a, b)
        == (earlier.is_linked(a, b)
          and not (near.has(a) and far.has(b))
          and not (near.has(b) and far.has(a)))
    }
  }
}

// Each event joins a node of `near` to one of `far`, and each such pair has an event.
spec fn Graph.are_events_of(self, positions: [Size], near: [Node], far: [Node]) -> Bool {
  (every position in positions {
    any a in near {
      any b in far { @joins(position, a, b) }
    }
  })
    and every a in near {
      every b in far {
        any position in positions { @joins(position, a, b) }
      }
    }
}

proof fn block_is_complete(graph: Graph, block: Block, positions: [Size]) {
  require block.near.size > 0 and block.far.size > 0
  require graph.are_events_of(positions, block.near, block.far)

  claim is_complete(positions, graph.events)
}

spec fn Graph.has_neighbors(self, node: Int, neighbors: [Node]) -> Bool {
  every other in 0..@neighbors.size { @is_linked(node, other) == neighbors.has(other) }
}

// Twins are nodes with the same neighbors.
spec fn Graph.are_twins(self, a: Int, b: Int) -> Bool {
  every other in 0..@neighbors.size { @is_linked(a, other) == @is_linked(b, other) }
}

spec fn Graph.has_stand_in(self, node: Int, candidates: [Candidate]) -> Bool {
  @is_alone(node) or any candidate in candidates { @are_twins(node, candidate.seed) }
}

// The block never has one twin without the other.
spec fn Graph.respects_twins(self, block: Block) -> Bool {
  every a in 0..@neighbors.size {
    every b in 0..@neighbors.size {
      if @are_twins(a, b) {
        block.near.has(a) == block.near.has(b) and block.far.has(a) == block.far.has(b)
      }
    }
  }
}

spec fn Graph.keeps_twins_of(self, earlier: Graph) -> Bool {
  every a in 0..@neighbors.size {
    (if earlier.is_alone(a) { @is_alone(a) }) and every b in 0..@neighbors.size {
      if earlier.are_twins(a, b) { @are_twins(a, b) }
    }
  }
}

spec fn Graph.is_linked_to_all(self, node: Int, others: [Node]) -> Bool {
  every other in others { @is_linked(node, other) }
}

proof fn twins_stay_together(graph: Graph, seed: Node, block: Block) {
  require graph.is_valid() and seed < graph.neighbors.size and graph.has_neighbors(seed, block.far)
  require every node in 0..graph.neighbors.size {
    block.near.has(node) == graph.is_linked_to_all(node, block.far)
  }

  claim graph.respects_twins(block)
}

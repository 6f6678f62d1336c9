// A row of slots that each hold a number, and can be searched for a large one in logarithmic time.

// What a slot holds if it hasn't been set, so that a search for any greater number passes over it.
const empty = Int.min_value()

// The second half of `nodes` is the slots, whose count is a power of two. Each node before that,
// from 1 on, holds the greater of the nodes at twice its index and the one after.
pub type MaxTree { nodes: List<Int> }
  claim @nodes.size >= 2 and @nodes.size % 2 == 0

// Returns a tree of empty slots, from 0 to at least `last_slot`.
pub fn MaxTree.new(last_slot: Size) -> MaxTree {
  claim last_slot < result.width()

  var nodes = List.filled(2, empty)
  while nodes.size / 2 <= last_slot {
    decreases last_slot + 1 - nodes.size / 2

    nodes.grow_by(nodes.size, empty)
  }

  MaxTree { nodes }
}

pub fn MaxTree.width(self) -> Size { @nodes.size / 2 }

pub fn MaxTree.set(edit self, slot: Size, number: Int) {
  require slot < @width()
  claim @width() == (old self).width()

  var at = @width() + slot
  @nodes[at] = number
  while at > 1 {
    at /= 2
    @nodes[at] = max(@nodes[2 * at], @nodes[2 * at + 1])
  }
}

pub fn MaxTree.clear(edit self, slot: Size) {
  require slot < @width()
  claim @width() == (old self).width()

  @set(slot, empty)
}

// Returns the last slot, up to and including `last_slot`, whose number is at least `least`.
pub fn MaxTree.find_last(self, last_slot: Size, least: Int) -> Size? {
  require last_slot < @width()
  claim if result is some(slot) { slot < @width() }

  // Step left, over ever larger subtrees, until one has such a number.
  var at = @width() + last_slot
  while @nodes[at] < least {
    while at > 1 and at % 2 == 0 { at /= 2 }
    if at == 1 { return none }
    at -= 1
  }

  while at < @width() {
    at = if @nodes[2 * at + 1] >= least { 2 * at + 1 } else { 2 * at }
  }

  at - @width()
}

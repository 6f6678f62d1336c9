type Slot = Int where 0 <= it <= 20
type Number = Int where 0 <= it <= 3

test "a tree finds what a search of a plain list does" (
  last_slot: Slot,
  changes: List<(Slot, Number?)>,
) {
  var tree = MaxTree.new(last_slot), row = List<Number?>.filled(last_slot + 1, none)
  for (drawn, number) in changes {
    slot = drawn % row.size
    row[slot] = number
    if number is some(n) { tree.set(slot, n) } else { tree.clear(slot) }
    for end in 0..row.size {
      for least in 0..=4 {
        expect tree.find_last(end, least)
          == row[..end + 1].find_last_where(held => held is some(n) and n >= least)
      }
    }
  }
}

test "an event's group is found, and there's none for another position" {
  index = GroupIndex.of([[3], [0, 2]], 4)
  expect index.find(3) == 0
  expect index.find(each(0, 2)) == 1
  expect index.find(each(-1, 1, 4)) is none
}

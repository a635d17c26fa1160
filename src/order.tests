test "a node is followed by its descendants, wherever its number falls" {
  expect largest_first([]).is_empty()
  expect largest_first([1, 2, none]) == [2, 1, 0]
  expect largest_first([none, none, 1, 0, 2]) == [0, 3, 1, 2, 4]
}

test "the largest child comes first, and the rest go by number" {
  expect largest_first([none, 0, 0, 0, 2]) == [0, 2, 4, 1, 3]
  expect largest_first([none, 0, 0, 0, 3, 2]) == [0, 2, 5, 1, 3, 4]
}

test "a parent that doesn't exist is refused" {
  parent = each(-1, 2, Int.min_value(), Int.max_value())
  expect largest_first([none, parent]) fails :unknown_parent(1, _)
}

test "a cycle is refused, by naming a node that's on it" {
  expect largest_first([0]) fails :cycle(0)
  expect largest_first([none, 2, 3, 4, 3]) fails :cycle(3)
}

test "a refusal says what's wrong" {
  expect "{InvalidForest.unknown_parent(1, 7)}" == "node 1 has the parent 7, which doesn't exist"
  expect "{InvalidForest.cycle(3)}" == "the parent links from node 3 lead back to it"
  expect "{InvalidForest.too_many_nodes}" == "a forest can have at most 4,294,967,295 nodes"
}

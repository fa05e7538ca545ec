fn ordered(current: [Int], take chosen: List<Int>) -> List<Int> {
  keep(current, edit chosen)
  chosen
}

test "a van keeps its site if that's still chosen" {
  expect ordered(current: [5, 6, 7], chosen: [7, 5, 9]) == [5, 9, 7]
  expect ordered(current: [5], chosen: [9, 5]) == [5, 9]
  expect ordered(current: [], chosen: [9, 5]) == [9, 5]
}

test "a smaller fleet keeps its first vans" {
  expect ordered(current: [5, 6, 7], chosen: [6, 7]) == [7, 6]
}

test "of two vans at one site, the first stays" {
  expect ordered(current: [5, 5, 7], chosen: [7, 5, 9]) == [5, 9, 7]
}

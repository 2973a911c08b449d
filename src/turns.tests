test "a caller that signed in earlier waits ahead of the later ones, but takes nobody's turn" {
  var queue = Queue {}
  for number in [3, 4, 1, 5, 2] { queue.join(number) }
  expect queue.numbers == [3, 1, 2, 4, 5]
}

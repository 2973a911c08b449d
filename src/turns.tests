test "a caller that signed in earlier waits ahead of the later ones, but takes nobody's turn" {
  var line = Line {}
  for number in [3, 4, 1, 5, 2] { line.join(number) }
  expect line.numbers == [3, 1, 2, 4, 5]
}

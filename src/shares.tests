expect split(30, [5, 7]) == [5, 7, 18]
expect split(30, [31]) == [31, modulus_without_quorum - 1]
expect split(0, [0]) == [0, 0]
expect add_up([modulus_without_quorum - 1, modulus_without_quorum - 1, 5]) == 3

test "the shares add up to the count" (minutes: Minutes, masks: List<Share>) {
  expect add_up(split(minutes, masks)) == minutes
}

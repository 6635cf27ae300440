expect share_out(6, [10, 20, 30]) == [1, 2, 3]
expect share_out(0, [4, 5]) == [0, 0]

test "a lone rider goes to the heaviest weight, wherever it is" {
  expect share_out(1, [5, 4, 4]) == [1, 0, 0]
  expect share_out(1, [4, 5, 4]) == [0, 1, 0]
}

test "riders left over by rounding go to the largest remainders" {
  // The exact shares are 2.6, 0.7 and 0.7.
  expect share_out(4, [26, 7, 7]) == [2, 1, 1]
}

test "a tie goes to the later weight" { expect share_out(2, [3, 3, 3]) == [0, 1, 1] }

test "a weight of zero gets nothing" { expect share_out(7, [0, 1, 0]) == [0, 7, 0] }

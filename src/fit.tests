import ./helpers { any_piece, blue, opposite_of, red, row_of, rule_of }

test "a row is wrong in either column" {
  secret = rule_of(:at(:first, red))
  bench = Round.new(secret, ["rc", "bc", "yt rc", "rs bs"].map(initials => row_of(initials))).bench
  expect wrong_rows(bench, secret) == []
  expect wrong_rows(bench, rule_of(:all(any_piece))) == [2, 3]
  expect wrong_rows(bench, opposite_of(:all(any_piece))) == [1, 4]
  expect wrong_rows(bench, rule_of(:at(:first, blue))) == [1, 2, 4]
}

expect sentence([]) == "Your theory fits every row on the bench."
expect sentence([4]) == "Your theory gets row 4 wrong."
expect sentence([1, 3]) == "Your theory gets rows 1 and 3 wrong."
expect sentence([1, 3, 4]) == "Your theory gets rows 1, 3 and 4 wrong."

import ./helpers { any_piece, blue, opposite_of, red, row_of, rule_of }

test "a row is wrong in either column" {
  secret = rule_of(:at(:first, red))
  bench = Round.new(secret, ["rc", "bc", "yt rc", "rs bs"].map(initials => row_of(initials))).bench
  expect wrong_rows(bench, secret) == []
  expect wrong_rows(bench, rule_of(:all(any_piece))) == [2, 3]
  expect wrong_rows(bench, opposite_of(:all(any_piece))) == [1, 4]
  expect wrong_rows(bench, rule_of(:at(:first, blue))) == [1, 2, 4]
}

expect sentence_within([], 58, 1) == "Your theory fits every row on the bench."
expect sentence_within([4], 58, 1) == "Your theory gets row 4 wrong."
expect sentence_within([1, 3], 58, 1) == "Your theory gets rows 1 and 3 wrong."
expect sentence_within([1, 3, 4], 58, 1) == "Your theory gets rows 1, 3 and 4 wrong."

test "a list is shortened only if it doesn't fit" {
  wrong = [1, 2, 3, 4, 5, 6]
  expect sentence_within(wrong, 48, 1) == "Your theory gets rows 1, 2, 3, 4, 5 and 6 wrong."
  expect sentence_within(wrong, 47, 2) == "Your theory gets rows 1, 2, 3, 4, 5 and 6 wrong."
  expect sentence_within(wrong, 47, 1) == "Your theory gets rows 1, 2, 3 and 3 more wrong."
}

test "the longest numbers fit on one line of the narrowest terminal" {
  expect sentence_within(List.filled_by(56430, at => 10000 + at), 58, 1)
    == "Your theory gets rows 10000, 10001 and 56428 more wrong."
}

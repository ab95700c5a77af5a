import ./helpers { any_piece, blue, circle, opposite_of, red, row_of, rule_of }
import ./rules { Clause, Kind }

test "rules that are worded differently can be the same" {
  no_blue = Clause { phrase: :count(:exactly, 0, blue) }
  no_yellow = Clause { phrase: :count(:at_least, 1, Kind { color: :yellow }), is_negated: true }
  expect shortest_difference(rule_of(:all(red)), :joined(no_blue, :both, no_yellow)) is none
}

test "rules that differ only on the empty row are the same" {
  always_true = rule_of(:count(:at_least, 0, red))
  expect shortest_difference(rule_of(:count(:at_least, 1, any_piece)), always_true) is none
}

test "the difference is a shortest one" {
  touching = rule_of(:order(red, :right_before, blue))
  apart = rule_of(:order(red, :somewhere_before, blue))
  expect shortest_difference(touching, apart) == row_of("rc yc bc")
  expect shortest_difference(rule_of(:all(red)), rule_of(:all(circle))) == row_of("rt")
}

test "a difference is found even if it's only in the very last row" {
  five_yellow_squares = rule_of(:count(:exactly, 5, Kind { color: :yellow, shape: :square }))
  never_true = opposite_of(:all(any_piece))
  expect shortest_difference(five_yellow_squares, never_true) == row_of("ys ys ys ys ys")
}

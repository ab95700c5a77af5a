import ./helpers { any_piece, blue, circle, opposite_of, red, row_of, rule_of, square, triangle }

fn passes(phrase: Phrase, initials: Str) -> Bool { rule_of(phrase).passes(row_of(initials)) }

test passes {
  :count(:at_least, 2, red), "rc bc rs"               => true
  :count(:at_least, 2, red), "rc rt rs"               => true
  :count(:at_least, 2, red), "rc bc"                  => false
  :count(:exactly, 1, Kind { color: :red, shape: :circle }), "rc rs bc" => true
  :count(:exactly, 1, circle), "rc bc"                => false
  :count(:exactly, 1, circle), "rs"                   => false
  :count(:at_most, 2, any_piece), "rc bc"             => true
  :count(:at_most, 2, any_piece), "rc"                => true
  :count(:at_most, 2, any_piece), "rc bc yc"          => false
  :even(square), "rc"                                 => true
  :even(square), "rs bc"                              => false
  :even(square), "rs bc ys"                           => true
  :more(red, circle), "rc rs"                         => true
  :more(red, circle), "rc"                            => false
  :more(red, circle), "bc"                            => false
  :all(blue), "bc bs"                                 => true
  :all(blue), "bc rs"                                 => false
  :at(:first, triangle), "rt bc bc"                   => true
  :at(:first, triangle), "bc bc rt"                   => false
  :at(:second, red), "bc rc bc bc"                    => true
  :at(:second, red), "rc"                             => false
  :at(:third, red), "bc bc rc bc bc"                  => true
  :at(:third, red), "rc rc"                           => false
  :at(:second_to_last, red), "bc bc bc rc bc"         => true
  :at(:second_to_last, red), "rc"                     => false
  :at(:second_to_last, red), "rc bc"                  => true
  :at(:second_to_last, red), "bc bc bc rc"            => false
  :at(:last, red), "bc rc"                            => true
  :at(:last, red), "rc bc"                            => false
  :order(red, :right_before, blue), "yc rc bc"        => true
  :order(red, :right_before, blue), "rc yc bc"        => false
  :order(red, :right_before, blue), "bc rc"           => false
  :order(red, :somewhere_before, blue), "bc rc yc bc" => true
  :order(red, :somewhere_before, blue), "bc rc"       => false
  :order(red, :somewhere_before, circle), "rc"        => false
  :order(red, :next_to, blue), "bc rc"                => true
  :order(red, :next_to, blue), "rc bc"                => true
  :order(red, :next_to, blue), "rc yc bc"             => false
  :order(red, :next_to, circle), "rc"                 => false
  :alike(:ends, :color), "rc bc rs"                   => true
  :alike(:ends, :color), "rc rs bc"                   => false
  :alike(:ends, :shape), "rc"                         => true
  :alike(:ends, :shape), "rc bs yc"                   => true
  :alike(:ends, :shape), "rc bc rs"                   => false
  :alike(:neighbors, :shape), "rs bc yc"              => true
  :alike(:neighbors, :shape), "rc rs rc"              => false
  :alike(:neighbors, :color), "rc"                    => false
  :alike(:neighbors, :color), "rc bc rc bc bs"        => true
  :alike(:any_two, :color), "rc bc rs"                => true
  :alike(:any_two, :color), "rc bc yc"                => false
  :alike(:any_two, :shape), "rc bs yc"                => true
  :alike(:any_two, :shape), "rc rt rs"                => false
  :variety(:exactly, 2, :color), "rc bt rs"           => true
  :variety(:exactly, 2, :shape), "rc bt rs"           => false
  :variety(:at_least, 3, :shape), "rc rt rs"          => true
  :variety(:at_most, 1, :color), "yc yt"              => true
}

test "a negated phrase passes just the rows that the phrase fails" (phrase: Phrase, row: Row) {
  expect opposite_of(phrase).passes(row) != rule_of(phrase).passes(row)
}

// Returns whether a row passes if it has neither, only the left, only the right and both.
fn truth_table(joiner: Joiner) -> List<Bool> {
  rule = Rule.joined(Clause { phrase: :all(red) }, joiner, Clause { phrase: :all(circle) })
  ["bs", "rs", "bc", "rc"].map(initials => rule.passes(row_of(initials)))
}

test truth_table {
  :both     => [false, false, false, true]
  :either   => [false, true, true, true]
  :just_one => [false, true, true, false]
}

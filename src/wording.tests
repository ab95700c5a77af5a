import ./english { read_against }
import ./helpers {
  any_piece, assorted_rows, blue, circle, every_clause, opposite_of, red, row_of, rule_of, square,
}
import ./menus { filled }
import ./pieces { Row }

test sentence {
  rule_of(:count(:at_least, 2, red))                       => "the row has at least 2 red pieces"
  opposite_of(:count(:exactly, 1, circle))                 => "the row doesn't have exactly 1 circle"
  rule_of(:count(:at_most, 3, any_piece))                  => "the row has at most 3 pieces"
  rule_of(:at(:second_to_last, blue))                      => "the second-to-last piece is blue"
  opposite_of(:at(:first, square))                         => "the first piece isn't a square"
  rule_of(:all(Kind { color: :yellow, shape: :triangle })) => "every piece is a yellow triangle"
  opposite_of(:all(red))                                   => "not every piece is red"
  rule_of(:order(red, :right_before, circle))              => "some red piece is right before a circle"
  opposite_of(:order(square, :next_to, blue))              => "no square is next to a blue piece"
  rule_of(:alike(:ends, :color))                           => "the row has first and last pieces of the same color"
  opposite_of(:alike(:neighbors, :shape))                  => "the row doesn't have two neighbors of the same shape"
  rule_of(:variety(:exactly, 1, :color))                   => "the row has exactly 1 color"
  rule_of(:variety(:at_least, 2, :shape))                  => "the row has at least 2 different shapes"
  rule_of(:more(red, square))                              => "the row has more red pieces than squares"
  rule_of(:even(blue))                                     => "the row has an even number of blue pieces"
  opposite_of(:even(circle))                               => "the row has an odd number of circles"
}

test "two clauses are read with their joiner between them" {
  left = Clause { phrase: :all(red) }
  right = Clause { phrase: :at(:last, circle) }
  expect sentence(:joined(left, :both, right))
    == "every piece is red and the last piece is a circle"
  expect sentence(:joined(left, :either, right))
    == "every piece is red or the last piece is a circle"
  expect sentence(:joined(left, :just_one, right))
    == "every piece is red or (but not both) the last piece is a circle"
}

test "every blank is in the sentence, and no two choices for it read the same" (clause: Clause) {
  choices = choices_of(clause)
  expect words_of(clause).filter_map(words => words.blank)
    == List.filled_by(choices.size - 1, at => at + 1)
  for choice in choices {
    menu = choice.menu()
    expect Set.of(menu.map(other => label(other, clause.phrase))).size == menu.size
    expect Set.of(menu.map(other => clause_text(filled(clause, other)))).size == menu.size
  }
}

// Returns a row that the rule doesn't sort as its sentence says.
fn misread_row(rule: Rule, rows: [Row]) -> Row? {
  for at, is_true in read_against(sentence(rule), rows) {
    if rule.passes(rows[at]) != is_true { return rows[at] }
  }

  none
}

test "every clause sorts rows as its sentence says" {
  set_time_limit(120s)
  rows = assorted_rows()
  for clause in every_clause() {
    expect (clause_text(clause), misread_row(:single(clause), rows)) is (_, none)
  }
}

test "any rule sorts any rows as its sentence says" (rule: Rule, rows: List<Row>) {
  expect misread_row(rule, rows) is none
}

test "the fine print is true" {
  (form, words, rule, initials, passes) = each(
    (
      Form.count,
      "the whole row, choose plain",
      rule_of(:count(:exactly, 2, any_piece)),
      "rc bs",
      true,
    ),
    (Form.at, `"is" fails`, rule_of(:at(:third, any_piece)), "rc rc", false),
    (Form.at, `"isn't" passes`, opposite_of(:at(:third, any_piece)), "rc rc", true),
    (Form.uniform, "Count with exactly 0", rule_of(:count(:exactly, 0, red)), "bc ys", true),
    (Form.order, "takes two separate pieces", rule_of(:order(red, :next_to, circle)), "rc", false),
    (
      Form.order,
      "one such pair is enough",
      rule_of(:order(red, :next_to, blue)),
      "rc bc yc rc",
      true,
    ),
    (Form.alike, "is both first and last", rule_of(:alike(:ends, :color)), "rc", true),
    (Form.alike, "isn't two pieces", rule_of(:alike(:any_two, :color)), "rc", false),
    (Form.variety, "has exactly 1 color", rule_of(:variety(:exactly, 1, :color)), "rc rs", true),
    (Form.more, "A tie isn't more", rule_of(:more(red, blue)), "rc bc", false),
    (Form.more, "counts for both", rule_of(:more(red, circle)), "rc rs", true),
    (Form.even, "Zero is even", rule_of(:even(red)), "bc", true),
  )
  expect fine_print(form).contains(words) and rule.passes(row_of(initials)) == passes
}

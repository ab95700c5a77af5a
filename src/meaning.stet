// What each phrase says in English, written a second time, and the proof that `passes` means just
// that. Nothing here may call a helper of rules.stet, or one slip would change both.
part of rules

pub proof fn rules_mean_what_they_say(rule: Rule, row: Row) {
  claim rule.passes(row) == match rule {
    :single(clause) => is_true(clause, row)
    :joined(left, :both, right) => is_true(left, row) and is_true(right, row)
    :joined(left, :either, right) => is_true(left, row) or is_true(right, row)
    :joined(left, :just_one, right) => (is_true(left, row) or is_true(right, row))
      and not (is_true(left, row) and is_true(right, row))
  }

  // Negating and joining are simple, so it comes down to each phrase.
  match rule {
    :single(clause) => phrases_mean_what_they_say(clause.phrase, row)
    :joined(left, _, right) => {
      phrases_mean_what_they_say(left.phrase, row)
      phrases_mean_what_they_say(right.phrase, row)
    }
  }
}

proof fn phrases_mean_what_they_say(phrase: Phrase, row: Row) {
  claim phrase.holds(row) == says(phrase, row)

  if phrase is :variety(_, _, feature) { variety_counts_firsts(feature, row) }
}

proof fn variety_counts_firsts(feature: Feature, row: Row) {
  claim feature.variety_in(row) == different(feature, row) by { cases row.size }
}

spec fn is_true(clause: Clause, row: Row) -> Bool {
  if clause.is_negated { not says(clause.phrase, row) } else { says(clause.phrase, row) }
}

spec fn says(phrase: Phrase, row: Row) -> Bool {
  last = row.size - 1
  match phrase {
    :count(comparison, amount, kind) => compares(number_of(kind, row), comparison, amount)
    :even(kind) => number_of(kind, row) is 0 | 2 | 4
    :more(kind, other) => number_of(other, row) < number_of(kind, row)
    :all(kind) => every piece in row { is_a(piece, kind) }
    :at(:first, kind) => is_a(row[0], kind)
    :at(:second, kind) => row.size >= 2 and is_a(row[1], kind)
    :at(:third, kind) => row.size >= 3 and is_a(row[2], kind)
    :at(:second_to_last, kind) => row.size >= 2 and is_a(row[last - 1], kind)
    :at(:last, kind) => is_a(row[last], kind)
    :order(kind, :right_before, other) => is_right_before(kind, other, row)
    :order(kind, :next_to, other) =>
      is_right_before(kind, other, row) or is_right_before(other, kind, row)
    :order(kind, :somewhere_before, other) => any later in 0..row.size {
      any earlier in 0..later { is_a(row[earlier], kind) and is_a(row[later], other) }
    }
    :alike(:ends, feature) => have_same(feature, row[0], row[last])
    :alike(:neighbors, feature) => any at in 0..last { have_same(feature, row[at], row[at + 1]) }
    :alike(:any_two, feature) => any later in 0..row.size {
      any earlier in 0..later { have_same(feature, row[earlier], row[later]) }
    }
    :variety(comparison, amount, feature) => compares(different(feature, row), comparison, amount)
  }
}

spec fn is_a(piece: Piece, kind: Kind) -> Bool {
  match (kind.color, kind.shape) {
    (none, none) => true
    (some(color), none) => piece.color == color
    (none, some(shape)) => piece.shape == shape
    (some(color), some(shape)) => piece == Piece { color, shape }
  }
}

spec fn number_of(kind: Kind, row: Row) -> Int { row.count(piece => is_a(piece, kind)) }

spec fn compares(number: Int, comparison: Comparison, amount: Int) -> Bool {
  match comparison {
    :at_least => not number < amount
    :exactly => number == amount
    :at_most => not number > amount
  }
}

spec fn is_right_before(kind: Kind, other: Kind, row: Row) -> Bool {
  any at in 0..row.size - 1 { is_a(row[at], kind) and is_a(row[at + 1], other) }
}

spec fn have_same(feature: Feature, a: Piece, b: Piece) -> Bool {
  if feature is :color { a.color == b.color } else { a.shape == b.shape }
}

// Counts the pieces that are the first of their color, or of their shape.
spec fn different(feature: Feature, row: Row) -> Int {
  range_list(0, row.size)
    .count(at => not row[..at].any(piece => have_same(feature, piece, row[at])))
}

// Compares two rules by trying them on every possible row, so their wording doesn't matter.
import ./pieces { Piece, Row, all_pieces, longest_row }
import ./rules { Rule }

// The two rules sort every possible row the same way.
pub spec fn are_equivalent(a: Rule, b: Rule) -> Bool {
  every row: Row { a.passes(row) == b.passes(row) }
}

// The two rules disagree on this row, and on no shorter one.
pub spec fn is_shortest_difference(a: Rule, b: Rule, row: Row) -> Bool {
  a.passes(row) != b.passes(row)
    and every other: Row { other.size >= row.size or a.passes(other) == b.passes(other) }
}

pub fn shortest_difference(a: Rule, b: Rule) -> Row? {
  claim (result is none) == are_equivalent(a, b)
  claim if result is some(row) { is_shortest_difference(a, b, row) }
  claim terminates

  for size in 1..longest_row + 1 {
    // The rules agree on every shorter row, so the first difference is a shortest one.
    invariant every row: Row { row.size >= size or a.passes(row) == b.passes(row) }

    if difference_after([], size, a, b) is some(row) { return row }
  }

  none
}

// Searches the rows of this size that begin with `prefix`.
fn difference_after(prefix: List<Piece>, size: Int, a: Rule, b: Rule) -> Row? {
  require prefix.size <= size, 1 <= size <= longest_row
  decreases size - prefix.size

  claim if result is some(row) { row.size == size and a.passes(row) != b.passes(row) }
  claim if result is none { agree_after(prefix, size, a, b) }

  if prefix.size == size {
    return if a.passes(prefix) != b.passes(prefix) { prefix } else { none }
  }

  for at, piece in all_pieces {
    invariant every tried in all_pieces[..at] { agree_after(prefix + [tried], size, a, b) }

    longer = (copy prefix) + [piece]
    if difference_after(longer, size, a, b) is some(row) { return row }
  }

  none
}

spec fn agree_after(prefix: [Piece], size: Int, a: Rule, b: Rule) -> Bool {
  every row: Row {
    if row.size == size and prefix.size <= size and row[..prefix.size] == prefix {
      a.passes(row) == b.passes(row)
    }
  }
}

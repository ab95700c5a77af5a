// Sorts rows by reading a sentence, as a player would. It knows nothing of rules.stet or
// wording.stet, and panics at words that it doesn't know.
import ./pieces { Piece, Row, all_pieces }

// Returns whether the sentence is true of each row.
pub fn read_against(sentence: Str, rows: [Row]) -> List<Bool> {
  text = sentence.replace("first and last pieces", "ends")
  if text.cut_text(" or (but not both) ") is (left, some(right)) {
    return count_true(left, right, rows).map(count => count == 1)
  }

  if text.cut_text(" or ") is (left, some(right)) {
    return count_true(left, right, rows).map(count => count >= 1)
  }

  if text.cut_text(" and ") is (left, some(right)) {
    return count_true(left, right, rows).map(count => count == 2)
  }

  read_clause(text, rows)
}

fn count_true(left: Str, right: Str, rows: [Row]) -> List<Int> {
  (lefts, rights) = (read_clause(left, rows), read_clause(right, rows))
  List.filled_by(rows.size, at => [lefts[at], rights[at]].count(is_true => is_true))
}

const denials = [
  ("doesn't have ", "has "),
  ("isn't ", "is "),
  ("not every ", "every "),
  ("no ", "some "),
  ("an odd ", "an even "),
]

fn read_clause(text: Str, rows: [Row]) -> List<Bool> {
  for (denial, assertion) in denials {
    if text.contains(denial) {
      return read_clause(text.replace(denial, assertion), rows).map(is_true => not is_true)
    }
  }

  if text.strip_prefix("the row has ") is some(rest) { return read_what_row_has(rest, rows) }
  if text.strip_prefix("some ") is some(rest) { return read_order(rest, rows) }
  if text.strip_prefix("every piece is ") is some(rest) {
    named = pieces_named(rest)
    return rows.map(row => row.all(piece => named.has(piece)))
  }

  (place, some(rest)) = text.cut_text(" piece is ") else panic("what's \"{text}\"?")
  named = pieces_named(rest)
  rows.map(row => piece_at(place, row) is some(piece) and named.has(piece))
}

fn piece_at(place: Str, row: Row) -> Piece? {
  match place {
    "the first" => row.get(0)
    "the second" => row.get(1)
    "the third" => row.get(2)
    "the second-to-last" => row.reversed().get(1)
    "the last" => row.reversed().get(0)
    else => panic("where's \"{place}\"?")
  }
}

// Each has the distances that it allows from the first piece to the second.
const relations: List<(Text, List<Int>)> = [
  (" is right before ", [1]),
  (" is somewhere before ", [1, 2, 3, 4]),
  (" is next to ", [-1, 1]),
]

fn read_order(text: Str, rows: [Row]) -> List<Bool> {
  for (words, distances) in relations {
    (subject, some(object)) = text.cut_text(words) else continue
    (subjects, objects) = (pieces_named(subject), pieces_named(object))
    return rows.map(row => has_pair(row, distances, (a, b) => subjects.has(a) and objects.has(b)))
  }

  panic("what's \"{text}\"?")
}

fn has_pair(row: Row, distances: [Int], fits: fn(Piece, Piece) -> Bool) -> Bool {
  for at, piece in row {
    for distance in distances {
      if row.get(at + distance) is some(other) and fits(piece, other) { return true }
    }
  }

  false
}

fn read_what_row_has(text: Str, rows: [Row]) -> List<Bool> {
  if text.cut_text(" of the same ") is (pair, some(feature)) {
    return rows.map(row => has_pair(row, distances_of(pair, row), (a, b) => {
      name_of(feature, a) == name_of(feature, b)
    }))
  }

  if text.strip_prefix("an even number of ") is some(noun) {
    return count_each(noun, rows).map(count => count % 2 == 0)
  }

  if text.strip_prefix("more ") is some(rest) and rest.cut_text(" than ") is (noun, some(other)) {
    (counts, others) = (count_each(noun, rows), count_each(other, rows))
    return List.filled_by(rows.size, at => counts[at] > others[at])
  }

  for (words, signs) in [("at least ", [0, 1]), ("exactly ", [0, 0]), ("at most ", [-1, 0])] {
    if text.strip_prefix(words) is some(rest) and rest.cut(' ') is (digits, some(noun)) {
      amount = digits.to_int() else panic("how many is \"{digits}\"?")
      return count_each(noun, rows).map(count => signs.has((count - amount).sign()))
    }
  }

  panic("what's \"{text}\"?")
}

fn distances_of(pair: Str, row: Row) -> List<Int> {
  match pair {
    "ends" => [row.size - 1]
    "two neighbors" => [1]
    "two pieces anywhere" => [1, 2, 3, 4]
    else => panic("which are \"{pair}\"?")
  }
}

fn name_of(feature: Str, piece: Piece) -> Text {
  match feature {
    "color" | "different colors" => piece.color.name
    "shape" | "different shapes" => piece.shape.name
    else => panic("what's \"{feature}\"?")
  }
}

// Returns how many of these things each row has.
fn count_each(noun: Str, rows: [Row]) -> List<Int> {
  if noun.contains("color") or noun.contains("shape") {
    return rows.map(row => Set.of(row.map(piece => name_of(noun, piece))).size)
  }

  named = pieces_named(noun)
  rows.map(row => row.count(piece => named.has(piece)))
}

// Returns the pieces that fit words such as "a red circle" or "blue pieces".
fn pieces_named(noun: Str) -> List<Piece> {
  var named: List<Piece> = copy all_pieces[..]
  for word in noun.words().map(word => word.trim_suffix("s")) {
    if word is "a" | "piece" | "anything" { continue }
    named.retain(piece => word == piece.color.name or word == piece.shape.name)
  }

  if named.is_empty() { panic("what's \"{noun}\"?") }
  named
}

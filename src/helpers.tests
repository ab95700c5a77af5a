// Short ways to write rows and rules in tests.
import random
import ./game { Game }
import ./pieces { Color, Piece, Row, Shape, all_pieces }
import ./rules { Clause, Comparison, Feature, Kind, Pair, Phrase, Place, Relation, Rule }

pub const red = Kind { color: :red }
pub const blue = Kind { color: :blue }
pub const circle = Kind { shape: :circle }
pub const triangle = Kind { shape: :triangle }
pub const square = Kind { shape: :square }
pub const any_piece = Kind {}

// Reads initials, so that "rt bc" is a red triangle and a blue circle.
pub fn row_of(initials: Str) -> Row {
  pieces = initials.words().map(word => Piece {
    color: Color.all.first_where(color => color.name[0] == word[0]) else panic("no such color"),
    shape: Shape.all.first_where(shape => shape.name[0] == word[1]) else panic("no such shape"),
  })

  Row.of(pieces) else panic("that isn't a row")
}

pub fn rule_of(phrase: Phrase) -> Rule { :single(Clause { phrase }) }

pub fn opposite_of(phrase: Phrase) -> Rule { :single(Clause { phrase, is_negated: true }) }

// Returns every clause that a theory can have. It's worked out from the types, and not the menus.
pub fn every_clause() -> List<Clause> {
  kinds = [any_piece]
    + Color.all.map(color => Kind { color })
    + Shape.all.map(shape => Kind { shape })
    + all_pieces.map(piece => Kind { color: piece.color, shape: piece.shape })
  var phrases = List<Phrase>()
  for kind in kinds {
    phrases.extend([Phrase.even(kind), :all(kind)])
    for place in Place.all { phrases.push(:at(place, kind)) }
    for other in kinds {
      phrases.push(:more(kind, other))
      for relation in Relation.all { phrases.push(:order(kind, relation, other)) }
    }
  }

  for comparison in Comparison.all {
    for amount in 0..=5 {
      for kind in kinds { phrases.push(:count(comparison, amount, kind)) }
      for feature in Feature.all { phrases.push(:variety(comparison, amount, feature)) }
    }
  }

  for pair in Pair.all {
    for feature in Feature.all { phrases.push(:alike(pair, feature)) }
  }

  phrases.flat_map(phrase => [Clause { phrase }, Clause { phrase, is_negated: true }])
}

// Returns every row of this size.
pub fn rows_of_size(size: Int) -> List<Row> {
  List.filled_by(Int(9).pow(size), number => {
    Row(List.filled_by(size, at => all_pieces[number / Int(9).pow(at) % 9]))
  })
}

// Returns every row of one or two pieces, and of each longer size, the rows that repeat one piece
// and some random ones.
pub fn assorted_rows() -> List<Row> {
  var rng = random.new(1), rows = rows_of_size(1) + rows_of_size(2)
  for size in 3..=5 {
    for piece in all_pieces { rows.push(List.filled(size, piece)) }
    for _ in 0..50 {
      rows.push(List.filled_by(size, _ => all_pieces[rng.below(9)]))
    }
  }

  rows
}

// Gives up a copy of the game, to see its secret.
pub fn peek(game: Game) -> Rule {
  var spoiled = copy game
  spoiled.give_up()
  spoiled.round.revealed_secret() else panic("giving up reveals the secret")
}

// Returns a theory that's often wrong only about a row that repeats this piece.
pub fn near_miss(secret: Rule, piece: Piece) -> Rule {
  :single(clause) = secret else return rule_of(:at(:first, Kind { color: piece.color }))
  kind = Kind { color: piece.color, shape: piece.shape }
  :joined(clause, :just_one, Clause { phrase: :count(:at_least, 3, kind) })
}

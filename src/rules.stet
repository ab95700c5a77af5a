// The language that secrets and theories share, and which rows each rule lets pass.
part meaning

import ./pieces { Color, Piece, Row, Shape, longest_row }

// A description of a piece, such as "red", "circle" or "red circle". What's none can be anything.
pub data Kind { color: Color? = none, shape: Shape? = none }

pub type Amount = Int where 0 <= it <= longest_row
pub type Comparison = at_least | exactly | at_most
pub type Place = first | second | third | second_to_last | last
pub type Relation = right_before | somewhere_before | next_to
pub type Pair = ends | neighbors | any_two
pub type Feature = color | shape

pub type Phrase =
  | count(Comparison, Amount, Kind)       // The row has at least 2 red pieces.
  | even(Kind)                            // The row has an even number of circles.
  | more(Kind, Kind)                      // The row has more red pieces than squares.
  | all(Kind)                             // Every piece is blue.
  | at(Place, Kind)                       // The first piece is a triangle.
  | order(Kind, Relation, Kind)           // Some red piece is right before a circle.
  | alike(Pair, Feature)                  // Some neighbors share a color.
  | variety(Comparison, Amount, Feature)  // The row has exactly 2 different shapes.

pub data Clause { phrase: Phrase, is_negated: Bool = false }

pub type Joiner = both | either | just_one

pub type Rule = single(Clause) | joined(Clause, Joiner, Clause)

pub fn Rule.passes(self, row: Row) -> Bool {
  match self {
    :single(clause) => clause.holds(row)
    :joined(left, :both, right) => left.holds(row) and right.holds(row)
    :joined(left, :either, right) => left.holds(row) or right.holds(row)
    :joined(left, :just_one, right) => left.holds(row) != right.holds(row)
  }
}

pub fn Clause.holds(self, row: Row) -> Bool { @phrase.holds(row) != @is_negated }

fn Phrase.holds(self, row: Row) -> Bool {
  match self {
    :count(comparison, amount, kind) => comparison.holds(kind.count_in(row), amount)
    :even(kind) => kind.count_in(row) % 2 == 0
    :more(kind, other) => kind.count_in(row) > other.count_in(row)
    :all(kind) => kind.count_in(row) == row.size
    :at(place, kind) => row.get(place.index(row.size)) is some(piece) and kind.fits(piece)
    :order(kind, relation, other) => has_order(row, kind, relation, other)
    :alike(pair, feature) => has_alike(row, pair, feature)
    :variety(comparison, amount, feature) => comparison.holds(feature.variety_in(row), amount)
  }
}

fn Kind.fits(self, piece: Piece) -> Bool {
  (@color is none or @color == piece.color) and (@shape is none or @shape == piece.shape)
}

fn Kind.count_in(self, row: Row) -> Size { row.count(piece => @fits(piece)) }

fn Comparison.holds(self, count: Size, amount: Amount) -> Bool {
  match self {
    :at_least => count >= amount
    :exactly => count == amount
    :at_most => count <= amount
  }
}

// The index is outside a row that's too short to have this place.
fn Place.index(self, row_size: Size) -> Int {
  match self {
    :first => 0
    :second => 1
    :third => 2
    :second_to_last => row_size - 2
    :last => row_size - 1
  }
}

fn has_order(row: Row, kind: Kind, relation: Relation, other: Kind) -> Bool {
  any from, piece in row {
    kind.fits(piece) and any to in 0..row.size { relation.holds(from, to) and other.fits(row[to]) }
  }
}

fn Relation.holds(self, from: Size, to: Size) -> Bool {
  match self {
    :right_before => to == from + 1
    :somewhere_before => from < to
    :next_to => to == from + 1 or from == to + 1
  }
}

fn has_alike(row: Row, pair: Pair, feature: Feature) -> Bool {
  match pair {
    :ends => feature.is_shared(row[0], row[row.size - 1])
    :neighbors => any at in 1..row.size { feature.is_shared(row[at - 1], row[at]) }
    :any_two => feature.variety_in(row) < row.size
  }
}

fn Feature.is_shared(self, a: Piece, b: Piece) -> Bool {
  match self {
    :color => a.color == b.color
    :shape => a.shape == b.shape
  }
}

// Returns how many different colors or shapes the row has.
fn Feature.variety_in(self, row: Row) -> Size {
  match self {
    :color => Color.all.count(color => row.any(piece => piece.color == color))
    :shape => Shape.all.count(shape => row.any(piece => piece.shape == shape))
  }
}

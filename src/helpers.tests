// Short ways to write rows and rules in tests.
import ./game { Game }
import ./pieces { Color, Piece, Row, Shape }
import ./rules { Clause, Kind, Phrase, Rule }

pub const red = Kind { color: :red }
pub const blue = Kind { color: :blue }
pub const circle = Kind { shape: :circle }
pub const triangle = Kind { shape: :triangle }
pub const square = Kind { shape: :square }
pub const any_piece = Kind {}

// Reads initials, so that "rt bc" is a red triangle and a blue circle.
pub fn row_of(initials: Str) -> Row {
  pieces = initials.words().map(word => Piece {
    color: Color.all.first_where(color => color.name[0] == word[0]) else panic("no such color"),
    shape: Shape.all.first_where(shape => shape.name[0] == word[1]) else panic("no such shape"),
  })

  Row.of(pieces) else panic("that isn't a row")
}

pub fn rule_of(phrase: Phrase) -> Rule { :single(Clause { phrase }) }

pub fn opposite_of(phrase: Phrase) -> Rule { :single(Clause { phrase, is_negated: true }) }

// Gives up a copy of the game, to see its secret.
pub fn peek(game: Game) -> Rule {
  var spoiled = copy game
  spoiled.give_up()
  spoiled.round.revealed_secret() else panic("giving up reveals the secret")
}

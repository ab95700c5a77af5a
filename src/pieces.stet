// The colored shapes, and the rows that are made of them.

pub type Color = red | blue | yellow
pub type Shape = circle | triangle | square

pub data Piece { color: Color, shape: Shape }

// Every piece, in the order of the keys 1 to 9.
pub const all_pieces = [
  Piece { color: :red, shape: :circle },
  Piece { color: :red, shape: :triangle },
  Piece { color: :red, shape: :square },
  Piece { color: :blue, shape: :circle },
  Piece { color: :blue, shape: :triangle },
  Piece { color: :blue, shape: :square },
  Piece { color: :yellow, shape: :circle },
  Piece { color: :yellow, shape: :triangle },
  Piece { color: :yellow, shape: :square },
]

// This allows 66,429 rows, which is few enough to try a theory on all of them between two frames.
pub const longest_row = 5

pub type Row = List<Piece> where 1 <= it.size <= longest_row

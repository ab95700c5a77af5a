// The state of the workbench, and what the player can do to it. It knows nothing about the screen.
import ./game { Game }
import ./levels { Level }
import ./pieces { Piece, Row, longest_row }
import ./round { Finding }

// The game's answer to the last thing that the player did.
pub type Notice = opening | row_is_empty | row_is_full | finding(Finding)

pub type App {
  pub readonly game: Game,
  // The row that's being built.
  pub readonly draft: List<Piece> = [],
  pub readonly notice: Notice = :opening,
}

pub fn App.new(level: Level, seed: u64) -> App { App { game: Game.new(level, seed) } }

// Returns the position on the bench of the row that the notice is about.
pub fn App.marked(self) -> Size? {
  match @notice {
    :finding(:new(at)) | :finding(:known(at)) => at
    :opening | :row_is_empty | :row_is_full => none
  }
}

pub fn App.add_piece(edit self, piece: Piece) {
  if @draft.size < longest_row { @draft.push(piece) } else { @notice = :row_is_full }
}

pub fn App.remove_piece(edit self) { _ = @draft.pop() }

pub fn App.test_draft(edit self) {
  row = Row.of(@draft) else {
    @notice = :row_is_empty
    return
  }

  @notice = :finding(@game.experiment(row))
  @draft.clear()
}

// Building a row, testing it, and copying one from the bench.
import ./helpers { row_of }
import ./keyboard { backspace, down, enter, home, row_keys, tab, up }
import ./player { Player }
import ./screen { column, written }

test "each key adds the piece that the keypad shows, drawn over its color's name" {
  (key, small, name) = each(
    ("1", "R●", "red"),
    ("2", "R▲", "red"),
    ("3", "R■", "red"),
    ("4", "B●", "blue"),
    ("5", "B▲", "blue"),
    ("6", "B■", "blue"),
    ("7", "Y●", "yellow"),
    ("8", "Y▲", "yellow"),
    ("9", "Y■", "yellow"),
  )
  var player = Player.new()
  screen = player.press(key)
  expect screen.contains("{key} {small}") and screen.contains(" {name} ")
  expect player.press(enter).contains(" {small} fails.")
}

test "a large piece has the outline of its shape" {
  (key, top, bottom) =
    each(("1", "▄████▄", "▀████▀"), ("5", "▄▄", "▄██████▄"), ("9", "████████", "████████"))
  var player = Player.new()
  drawn =
    player.press(key).words().filter(word => ["█", "▄", "▀"].any(block => word.contains(block)))
  expect drawn.size == 4 and drawn[0] == top and drawn[3] == bottom
}

test "a row that's on the bench is pointed out for free" {
  var player = Player.new()
  screen = player.press("55{enter}")
  expect screen.contains("That's row 1, so it's free: B▲ B▲ passes.") and screen.contains("Score 0")
  expect column(screen, true) == ["→1 B▲ B▲ given"]
}

test "a row has one to five pieces" {
  var player = Player.new()
  expect player.press("{backspace}{enter}").contains("A row needs at least one piece")
  expect player.press("123456").contains("A row has at most 5 pieces.")
  expect player.press("{backspace}{enter}").contains("R● R▲ R■ B● passes.")
}

test "a row can be copied from the bench, and reversed or varied" {
  var player = Player.new()
  expect player.press("{up}r{enter}").contains(" Y▲ B● R● R▲ fails.")
  expect player.press("{up.repeat(9)}1{enter}").contains(" B▲ B▲ R● passes.")
  expect player.press("{up}{up}{down}{enter}").contains("That's row 4")
  expect player.press("{up}{down}{down}{enter}").contains("A row needs at least one piece")
}

test "going down past the newest row brings back the row that was being built" {
  var player = Player.with_seed(:two_locks, 5)
  screen = player.press("147{up}{up}{down}{down}{enter}")
  expect screen.contains("\n R● B● Y● fails.\n") and screen.contains("Score 1")
}

test "the row that was being built comes back, even if the copy was changed" {
  var player = Player.with_seed(:two_locks, 5)
  before = player.press("147")
  expect player.press("{up}9{down}") == before and written(player.app.draft) == "R● B● Y●"
  expect player.press(down) == before
}

test "the row that was being built comes back, even after Enter on an empty desk" {
  var player = Player.with_seed(:two_locks, 5)
  refused = player.press("147{up}{backspace}{backspace}{enter}")
  expect refused.contains("A row needs at least one piece.") and refused.contains("Score 0")
  screen = player.press("{down}{enter}")
  expect screen.contains("\n R● B● Y● fails.\n") and screen.contains("Score 1")
}

test "testing a copied row forgets the one that was being built" {
  var player = Player.with_seed(:two_locks, 5)
  expect player.press("147{up}{enter}").contains("That's row 2, so it's free: B▲ Y● fails.")
  expect player.press("{up}{down}").contains("Score 0") and player.app.draft.is_empty()
}

test "the next round forgets the row that was being built" {
  var player = Player.with_seed(:two_locks, 5)
  _ = player.press("147{up}gyn{each(down, up + down)}")
  expect player.app.draft.is_empty()
}

type DeskMove = add(Piece) | remove | reverse | older | newer | submit | look_away | guess | give_up
type DeskMoves = List<DeskMove> where it.size <= 40

// Each starts and ends at the desk for experiments. The guess is wrong, and may lengthen the bench.
table desk_keys(move: DeskMove) -> Text {
  :add(piece) => row_keys([piece])
  :remove     => backspace
  :reverse    => "r"
  :older      => up
  :newer      => down
  :submit     => enter
  :look_away  => "??gnqn{tab}{up}{down}{tab}"
  :guess      => "{tab}{home}211bp{tab}"
  :give_up    => "gyn"
}

test "the desk keeps a row as a shell keeps a line" (moves: DeskMoves) {
  set_time_limit(120s)
  var player = Player.new(:two_locks)
  _ = player.press("147")

  // As in a shell, there's the player's own line, and perhaps a copy from the history in front of
  // it.
  var own: List<Piece> = row_of("rc bc yc"), copied = List<Piece>(), at: Int? = none
  for move in moves {
    history = player.app.game.round.bench.map(evidence => evidence.row)
    edit line = if at is none { own } else { copied }
    var is_forgotten = false
    match move {
      :add(piece) => if line.size < 5 { line.push(piece) }
      :remove => _ = line.pop()
      :reverse => line.reverse()
      :submit => is_forgotten = not line.is_empty()
      :give_up => is_forgotten = true
      :older | :newer | :look_away | :guess => {}
    }

    if is_forgotten { (own, at) = ([], none) }
    if (move is :older and at != 0) or (move is :newer and at is not none) {
      next = (at else history.size) + if move is :older { -1 } else { 1 }
      at = if next < history.size { next } else { none }
      if at is not none { copied = copy history[next] }
    }

    _ = player.press(desk_keys(move))
    expect player.app.draft == if at is none { own } else { copied }
  }
}

// These tests type at the view, with no terminal, and read its screen.

const enter = "\r"
const backspace = "\x7f"

type Player { app: App, session: ui.Session }

// On the default level, the secret is that the second piece is a triangle.
fn Player.new(level: Level = :places, size: (Int, Int) = (80, 24)) -> Player {
  Player { app: App.new(level, 1), session: ui.Session.new(size) }
}

// Returns the text on the screen after these keys.
fn Player.press(edit self, keys: Str) -> Text {
  @session.send_keys(keys)
  @session.render((edit provider) => with ui.View = edit provider { show(edit @app) }).text()
}

// Returns the lines of the passing or the failing column.
fn column(screen: Str, passes: Bool) -> List<Text> {
  halves = screen.lines().filter(line => line.contains("││")).map(line => line.cut_text("││"))
  halves
    .map(((left, right)) => Text(if passes { left } else { right else panic("it has a divider") }))
    .map(half => half.replace("│", "").words().list().join(" "))
    .filter(line => not line.is_empty())
}

test "a round opens with a riddle" {
  var player = Player.new()
  screen = player.press("")
  expect screen.contains("Level 2/10  Places, Please") and screen.contains("Score 0   Par 5")
  expect screen.contains("Why does B▲ B▲ pass, when R▲ R● B● Y▲ fails?")
}

test "experiments collect in their columns, and the latest is marked" {
  var player = Player.new()
  screen = player.press("244{enter}9{enter}12389{enter}")
  expect column(screen, true) == ["1 B▲ B▲ given", "→5 R● R▲ R■ Y▲ Y■"]
  expect column(screen, false) == ["2 R▲ R● B● Y▲ given", "3 R▲ B● B●", "4 Y■"]
  expect screen.contains("R● R▲ R■ Y▲ Y■ passes.") and screen.contains("Score 3")
}

test "each key adds the piece that the keypad shows, drawn over its color's name" {
  (key, small, name) = each(
    ("1", "R●", "red"),
    ("2", "R▲", "red"),
    ("3", "R■", "red"),
    ("4", "B●", "blue"),
    ("5", "B▲", "blue"),
    ("6", "B■", "blue"),
    ("7", "Y●", "yellow"),
    ("8", "Y▲", "yellow"),
    ("9", "Y■", "yellow"),
  )
  var player = Player.new()
  screen = player.press(key)
  expect screen.contains("{key} {small}") and screen.contains(" {name} ")
  expect player.press(enter).contains(" {small} fails.")
}

test "a row that's on the bench is pointed out for free" {
  var player = Player.new()
  screen = player.press("55{enter}")
  expect screen.contains("That's row 1, so it's free: B▲ B▲ passes.") and screen.contains("Score 0")
  expect column(screen, true) == ["→1 B▲ B▲ given"]
}

test "a row has one to five pieces" {
  var player = Player.new()
  expect player.press("{backspace}{enter}").contains("Add some pieces first")
  expect player.press("123456").contains("A row has at most 5 pieces.")
  expect player.press("{backspace}{enter}").contains("R● R▲ R■ B● passes.")
}

import ./keyboard { Presses, backspace, down, end, enter, home, left, right, tab, up }
import ./player { Player }

// Each key that the game names, first as xterm sends it, and then as other terminals do.
const spellings: List<List<Text>> = [
  [backspace, "\x08"],
  [enter, "\x1bOM"],
  [up, "\x1bOA"],
  [down, "\x1bOB"],
  [right, "\x1bOC"],
  [left, "\x1bOD"],
  [home, "\x1bOH", "\x1b[1~", "\x1b[7~"],
  [end, "\x1bOF", "\x1b[4~", "\x1b[8~"],
]

test "a key does the same at either desk, however the terminal sends it" (keys: Presses) {
  set_time_limit(120s)
  start = each("123", "{tab}21")
  var player = Player.new(), other = Player.new()
  expect player.press(start) == other.press(start)
  for key in keys {
    ways = spellings[key % spellings.size]
    way = ways[key / spellings.size % ways.size]
    expect other.frame_after(way).runs() == player.frame_after(ways[0]).runs()
  }
}

test "Backspace removes a piece on a terminal that sends it as Ctrl-H" {
  var player = Player.new()
  expect player.press("123\x08{enter}").contains(" R● R▲ passes.")
}

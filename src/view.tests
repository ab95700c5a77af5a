// The screen as a whole. Each part of it has its tests beside its own module.
import ./player { Player }

test "a round opens with a riddle" {
  var player = Player.new()
  screen = player.press("")
  expect screen.contains("Level 2/10  Places, Please") and screen.contains("Score 0   Par 5")
  expect screen.contains("Why does B▲ B▲ pass, when R▲ R● B● Y▲ fails?")
}

test "no keys upset the game, on a screen of any size" (choices: List<u8>, columns: u8, rows: u8) {
  set_time_limit(120s)

  // Most of the drawn sizes are too small to play in, so each is also tried on top of the least.
  (least_columns, least_rows) = each((0, 0), (80, 20), (60, 28))
  var player = Player.new(size: (least_columns + columns, least_rows + rows))
  _ = player.press("")
  for choice in choices {
    events = player.session.active_events()
    player.session.send_event(events[choice % events.size])
    _ = player.press("")
    expect player.app.draft.size <= longest_row
    expect player.app.editor.cursor <= player.app.editor.blanks().size
  }
}

// What the screen shows of a game that has been resumed. saving.tests stops the real program.
import extra/term_ui as ui
import ./keyboard { enter, tab }
import ./player { Player }
import ./save_files { contents_for, resumed_from }
import ./screen { column }

// Returns a player who has come back to this game in a new terminal.
fn Player.resumed(self) -> Player {
  Player { app: resumed_from(contents_for(@app)), session: ui.Session.new((80, 24)) }
}

test "an open round resumes with a welcome, and without its dialog" {
  var player = Player.new()
  _ = player.press("244{enter}q")
  screen = player.resumed().press("")
  expect screen.contains("\n Welcome back.\n") and not screen.contains("Quit?")
  expect column(screen, false) == ["2 R▲ R● B● Y▲ given", "3 R▲ B● B●"]
}

test "a round that was over looks the same after resuming" {
  var player = Player.new()
  screen = player.press(each("gy", "{tab}221t2221a{enter}"))
  expect screen.contains("The secret:") and player.resumed().press("") == screen
}

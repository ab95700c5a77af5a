import ./keyboard { enter, escape, tab }
import ./player { Player, failed_save }
import ./screen { unwrapped }

test "giving up asks first, shows the secret, and deals the level again" {
  var player = Player.new()
  expect player.press("g").contains("Give up and see the secret?")
  expect not player.press("1{enter}n").contains("The secret:")

  screen = player.press("gy")
  expect screen.contains("The secret: a row passes when the second piece is a triangle.")
  expect not screen.contains("★")
  expect player.press("1{enter}gy{tab}p") == screen

  next = player.press("n")
  expect next.contains("Level 2/10") and next.contains("Score 5") and next.contains("Why does")
}

test "quitting asks first, since q is beside the keys for pieces" {
  var player = Player.new()
  expect player.press("q").contains("--level 2")
  _ = player.press(escape)
  _ = player.press("y")
  expect not player.session.has_quit()
  _ = player.press("qy")
  expect player.session.has_quit()
}

test "quitting after a win says how to come back to the next level" {
  var player = Player.new()
  expect player.press("{tab}221tpq").contains("--level 3")
}

test "the quit dialog says on one line what's saved" {
  var player = Player.new(size: each((80, 20), (60, 28)))
  player.saving = :only_game_saved("they're damaged")
  expect player.press("q").contains("│ Your game is saved, but your best scores aren't. │")
}

test "the help fits on the screen, and closes" {
  var player = Player.new()
  before = player.press("")
  screen = player.press("?")
  expect screen.contains("A secret rule sorts rows") and screen.contains("Esc close")
  expect player.press(escape) == before
}

test "the help mentions saving, and leaves the warning in sight in the smallest terminals" {
  var player = Player.new(size: each((80, 20), (60, 28)))
  player.saving = failed_save
  player.expect_nothing_is_cut("?")
  screen = unwrapped(player.press(""))
  expect ["your game is saved", "--new", "--scores", "Not saved"].all(text => screen.contains(text))
}

test "the question about starting over is whole, and takes only y, n and Esc" {
  var player = Player.new(size: each((80, 20), (60, 28)))
  _ = player.press("gy")
  player.app.dialog = :start_over
  player.expect_nothing_is_cut("1q?{tab}{enter}")
  expect player.app.dialog == :start_over

  key = each("y", "n", escape)
  expect player.press(key).contains("The secret:") and player.app.is_abandoned == (key == "y")
}

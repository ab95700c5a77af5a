import ./helpers { peek }
import ./keyboard { enter, keys_for, tab }
import ./levels { Level }
import ./player { Player }
import ./screen { unwrapped }

test against_par {
  3, 5 => "Score 3, 2 under par"
  5, 5 => "Score 5, right on par"
  6, 5 => "Score 6, 1 over par"
}

test "the secret in other words wins, and n starts the next level afresh" {
  var player = Player.new()
  screen = player.press("1{enter}2{tab}221t2221a{enter}{enter}")
  expect screen.contains("a row passes when the second piece is a triangle.")
  expect screen.contains("In your words: the second piece is a triangle and the second piece is")
  expect screen.contains("★ ★ ★  Score 1, 4 under par")

  next = player.press("n")
  expect next.contains("Level 3/10") and next.contains("Score 0   Par 7   Total 1")
  expect player.app.desk is :experiment and player.app.draft.is_empty()
}

test "every level can be won with the menus' keys, and the scorecard adds them up" (seed: u16) {
  set_time_limit(120s)
  var player = Player.with_seed(:roll_call, seed)
  for _ in Level.all {
    _ = player.press("n1{enter}")
    expect player.press("{tab}{keys_for(peek(player.app.game))}{enter}").contains("Solved!")
  }

  screen = player.press("n")
  expect Level.all.all(level => screen.contains("{level.number()} {level.title}"))
  expect screen.contains("That was the last level. Score 10, 103 under par.")
  _ = player.press("q")
  expect player.session.has_quit()
}

test "the scorecard gives each level its own score and stars" {
  var player = Player.new(:two_doors)
  for times_given_up in [0, 5, 10] {
    _ = player.press("n{"gyn".repeat(times_given_up)}")
    _ = player.press("{tab}{keys_for(peek(player.app.game))}p")
  }

  screen = unwrapped(player.press(""))
  expect screen.contains("8 Two Doors 0 par 14 ★ ★ ★")
  expect screen.contains("9 The Tangle 25 par 20 ★ ★ ☆")
  expect screen.contains("10 The Seesaw 50 par 24 ★ ☆ ☆")
  expect screen.contains("That was the last level. Score 75, 17 over par.")
}

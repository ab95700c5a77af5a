// How the bench lists its rows. scrolling.tests has what happens once it has to scroll.
import ./keyboard { enter, tab }
import ./player { Player }
import ./screen { column }

test "experiments collect in their columns, and the latest is marked" {
  var player = Player.new()
  screen = player.press("244{enter}9{enter}12389{enter}")
  expect column(screen, true) == ["1 B▲ B▲ given", "→5 R● R▲ R■ Y▲ Y■"]
  expect column(screen, false) == ["2 R▲ R● B● Y▲ given", "3 R▲ B● B●", "4 Y■"]
  expect screen.contains("R● R▲ R■ Y▲ Y■ passes.") and screen.contains("Score 3")
}

test "a column that overflows puts its rows side by side" {
  var player = Player.new()
  screen = player.fill_bench(21)
  expect column(screen, false).size == 8
  expect column(screen, false)[0] == "2 R▲ R● B● Y▲ 3 R● R● R● R● R●"
  expect column(screen, true)[0] == "1 B▲ B▲ given"
}

test "a narrow bench marks a counterexample by its cost" {
  var player = Player.new(size: (60, 28))
  expect column(player.press("{tab}211bp"), false) == ["2 R▲ R● B● Y▲ given", "→3 B● (+2)"]
}

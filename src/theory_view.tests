// Building a theory from the menus, proposing it, and mending it.
import ./english { read_against }
import ./helpers { every_clause }
import ./keyboard { Presses, backspace, down, end, enter, home, keys_for, left, right, tab, up }
import ./levels { Level }
import ./player { Player }
import ./rules { Joiner, Rule }
import ./screen { column, said_of_theory, theory_on }

test "any rule can be typed with the menus' keys" (rule: Rule) {
  var player = Player.new()
  _ = player.press("{tab}{keys_for(rule)}")
  expect player.app.editor.theory() == rule and player.app.editor.current() is none
}

test "the panel reads out the theory that would be proposed" (rule: Rule) {
  var player = Player.new()
  expect theory_on(player.press("{tab}{keys_for(rule)}")) == wording.sentence(rule)
}

test "every clause can be typed, on either side of a theory" {
  set_time_limit(120s)
  var player = Player.new()
  _ = player.press(tab)
  clauses = every_clause()
  for at, clause in clauses {
    rule = Rule.joined(clause, Joiner.all[at % 3], clauses[clauses.size - 1 - at])
    expect theory_on(player.press("{home}{keys_for(rule)}")) == wording.sentence(rule)
    expect player.app.editor.theory() == rule
  }
}

test "every menu shows all of its choices, each with a key of its own" (clause: Clause) {
  (columns, lines) = each((80, 24), (60, 28))
  var player = Player.new(size: (columns, lines))
  _ = player.press("{tab}{keys_for(:single(clause))}{home}")
  while player.app.editor.current() is not none {
    screen = player.press("")
    menu = player.app.editor.menu()
    var keys = Set<Char>()
    for at, choice in menu {
      key = key_for(choice, at)
      expect screen.contains("{key}) {wording.label(choice, clause.phrase)}")
      keys.add(key)
    }

    expect keys.size == menu.size

    // At the usual width, no menu takes room from the bench.
    expect columns < 80 or screen.lines()[13].contains("Theory:")
    _ = player.press(right)
  }
}

test "the arrows change one word of a theory" {
  var player = Player.new()
  expect player.press(tab).contains("the row has at least 1 red piece")
  expect player.press("{end}{left}{left}{left}{down}").contains("has at least 2 red pieces")
  expect player.press("{backspace}{up}").contains("has at most 2 red pieces")
}

test "a theory that the bench refutes gets a pointer, for free" {
  var player = Player.new()
  screen = player.press("{tab}211rp")
  expect screen.contains("Look at row 1: B▲ B▲ passes, but your theory says it fails.")
  expect column(screen, true) == ["→1 B▲ B▲ given"] and screen.contains("Score 0")
}

test "a theory that fits the bench gets a counterexample, once Enter has passed every blank" {
  var player = Player.new()
  expect player.press("{tab}211b{enter}").contains("Press Enter to propose this theory.")
  screen = player.press(enter)
  expect screen.contains("Counterexample (+2): B● fails, but your theory says it passes.")
  expect column(screen, false) == ["2 R▲ R● B● Y▲ given", "→3 B● counterexample"]
  expect screen.contains("Score 2") and screen.contains("the first piece is blue")
}

test "a theory that has been mended is no longer said to get the row wrong" {
  var player = Player.new()
  expect player.press("{tab}211rp").contains("B▲ B▲ passes, but your theory says it fails.")
  screen = player.press("211b")
  expect theory_on(screen) == "the first piece is blue"
  expect not screen.contains("your theory says it fails")
  expect screen.contains("Look at row 1: B▲ B▲ passes, and your theory now agrees.")
}

test "what's said of a theory is true of the one on the screen" (
  level: Level,
  theory: Rule,
  keys: Presses,
) {
  set_time_limit(120s)
  var player = Player.new(level)
  _ = player.press("{tab}{keys_for(theory)}p")
  for key in keys {
    at = player.app.marked() else return
    edits = [up, down, left, right, enter, "1", "2", "3", "b", "t"]
    screen = player.press(edits[key % edits.size])
    if player.app.marked() != at { continue }

    evidence = player.app.game.round.bench[at]
    expect said_of_theory(screen, evidence) == read_against(theory_on(screen), [evidence.row])[0]
  }
}

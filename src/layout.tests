// Nothing is cut off in a terminal that's large enough, however narrow or short.
import extra/term_ui as ui
import ./app { App }
import ./bests { Bests }
import ./game { Game }
import ./helpers { every_clause, near_miss, peek }
import ./keyboard {
  assorted_key, enter, home, keys_for, page_up, right, row_keys, tab, to_experiment, to_theory,
}
import ./levels { Level }
import ./menus { Form, choices_of, form_of }
import ./pieces { Color, Piece, Row, all_pieces }
import ./player { Player, failed_save }
import ./rules { Clause, Kind, Rule }
import ./save_status { Saving }
import ./screen { unwrapped, words_above_menu, written }
import ./terminal_size { is_too_small }
import ./wording

type Play = press(u8) | type_theory(Rule) | nearly_win(Piece) | win | fill_the_bench
type Plays = List<Play> where it.size <= 20

test "nothing is cut off in a terminal that's large enough" (
  level: Level,
  seed: u64,
  wider: u8,
  taller: u8,
  plays: Plays,
  saving: Saving,
) {
  set_time_limit(120s)
  (columns, lines) = each((80, 20), (60, 28))
  var player = Player.with_seed(level, seed, (columns + wider % 24, lines + taller % 6))
  player.saving = saving
  player.expect_nothing_is_cut("")
  for play in plays {
    app = player.app
    is_open = app.game.round.status is :open and app.dialog is none
    player.expect_nothing_is_cut(match play {
      :press(key) => assorted_key(key)
      _ if not is_open => "n"
      :type_theory(theory) => to_theory(app) + keys_for(theory)
      :fill_the_bench =>
        to_experiment(app) + "123456789".chars.map(key => "{key}789{enter}").join("")
      :nearly_win(piece) => "{to_theory(app)}{keys_for(near_miss(peek(app.game), piece))}p"
      :win => "{to_theory(app)}{keys_for(peek(app.game))}p"
    })
  }
}

type Narrow = Int where 60 <= it < 80

test "a narrow screen shows the whole row that's being built, in small pieces" {
  var player = Player.new(size: (60, 28))
  expect player.press("1239").contains("R● R▲ R■ Y■ __")
}

test "a narrow screen shows every piece of the row that Enter would test" (
  row: Row,
  columns: Narrow,
) {
  var player = Player.new(size: (columns, 28))
  screen = player.press(row_keys(row))
  (_, some(panel)) = screen.cut_text("Experiment") else panic("there's no experiment")

  // The keypad has each piece after its key. A large piece is drawn over its color's name.
  var drawn = unwrapped(panel)
  for piece in all_pieces {
    drawn = drawn.replace("{row_keys([piece])} {written([piece])}", "")
  }

  small = drawn.words().filter(word => all_pieces.any(piece => word == written([piece])))
  names = drawn.words().filter(word => Color.from_name(word) is not none)
  expect small.join(" ") == written(row)
    or names.join(" ") == row.map(piece => Text(piece.color.name)).join(" ")
}

test "a narrow screen shows all of the fine print" {
  var player = Player.new(size: (60, 28))
  expect unwrapped(player.press("{tab}2")).contains(`"is" fails and "isn't" passes.`)
}

test "a narrow screen has the same theory and advice as a wide one" (
  clause: Clause,
  columns: Narrow,
) {
  set_time_limit(120s)
  var wide = Player.new(size: (120, 50)), narrow = Player.new(size: (columns, 50))
  var keys = "{tab}{keys_for(:single(clause))}{home}"
  for _ in 0..=choices_of(clause).size {
    expect words_above_menu(narrow.press(keys)) == words_above_menu(wide.press(keys))
    keys = right
  }
}

test "a counterexample's label is whole at every width" {
  var player = Player.new(size: (each(60..=80), 28))
  player.expect_nothing_is_cut("{tab}211bp")
}

test "a bench that scrolls has every row whole, in the smallest terminals" {
  set_time_limit(120s)
  var player = Player.new(size: each((80, 20), (60, 28)))
  _ = player.fill_bench(each(30, 120))
  for keys in ["", page_up, page_up, "{tab}211"] { player.expect_nothing_is_cut(keys) }
}

// Returns the clause of each form that takes the most room.
fn longest_clauses() -> List<Clause> {
  clauses = every_clause().sorted_by(clause => -wording.sentence(:single(clause)).size)
  Form.all.filter_map(form => clauses.first_where(clause => form_of(clause.phrase) == form))
}

test "the longest theories leave room for the bench, beside every menu and dialog" {
  set_time_limit(120s)
  (size, saving) = (each((80, 20), (60, 28)), each(Saving.practice, failed_save))
  for clause in longest_clauses() {
    var player = Player.new(:tangle, size)
    player.saving = saving
    player.expect_nothing_is_cut("12345{enter}{tab}{keys_for(:joined(clause, :just_one, clause))}p")
    while player.app.editor.current() is not none { player.expect_nothing_is_cut(right) }
    for keys in ["?", "?g", "nq"] { player.expect_nothing_is_cut(keys) }
  }
}

test "Not saved is whole at every width, at both desks and after a round" {
  var player = Player.new(size: (each(60..=80), 28))
  player.saving = failed_save
  for keys in ["", tab, "gy"] {
    player.expect_nothing_is_cut(keys)
    expect player.press("").contains("Not saved")
  }
}

// Returns the same rule in other words, and at least as many of them.
fn reworded(secret: Rule) -> Rule {
  yellow_triangle = Kind { color: :yellow, shape: :triangle }
  always_true = Clause { phrase: :more(yellow_triangle, yellow_triangle), is_negated: true }
  match secret {
    :single(clause) =>
      :joined(Clause { ..clause, is_negated: not clause.is_negated }, :just_one, always_true)
    :joined(first, joiner, second) => :joined(second, joiner, first)
  }
}

test "a long secret is whole, beside the same in the player's words" {
  set_time_limit(120s)
  level = each(Level.all)
  seeds = List.filled_by(100, seed => u64(seed))
  longest = seeds.max_by(seed => wording.sentence(peek(Game.new(level, seed))).size)
  var player = Player.with_seed(level, longest else panic("there are seeds"), (80, 20))
  player.expect_nothing_is_cut("{tab}{keys_for(reworded(peek(player.app.game)))}p")
  expect player.resize((60, 28)).contains("In your words")
  player.expect_nothing_is_cut("")
}

// Returns the bests of a player who has won this level once, after giving up this often.
fn bests_after(level: Level, times_given_up: Size) -> Bests {
  var player = Player.new(level)
  player.give_up_often(times_given_up)
  _ = player.press("{tab}{keys_for(peek(player.app.game))}p")
  Bests.won_in(player.app.game)
}

test "the win's line is whole, beside a long best and a long secret" {
  set_time_limit(120s)
  level = each(Level.tangle, :seesaw)
  var player = Player {
    app: App.new(level, 1, sets_bests: true),
    session: ui.Session.new((80, 20)),
    saving: failed_save,
  }

  player.give_up_often(201)
  _ = player.press("{tab}{keys_for(reworded(peek(player.app.game)))}p")
  player.app.compare_win(bests_after(level, 200))
  for size in [(80, 20), (60, 28)] {
    expect player.resize(size)
      .contains("Score 1005, {1005 - level.par} over par. Your best is 1000.")
    player.expect_nothing_is_cut("")
  }
}

test "the scorecard and the last secret are whole in the smallest terminals" {
  set_time_limit(120s)
  var player = Player.with_seed(:roll_call, 5, each((80, 20), (60, 28)))
  screen = unwrapped(player.win_the_rest())
  for level in Level.all {
    expect screen.contains("{level.number()} {level.title} 0 par {level.par} ★ ★ ★")
  }

  secret = player.app.game.round.revealed_secret() else panic("the game is over")
  expect screen.contains("The secret: a row passes when {wording.sentence(secret)}.")
}

test "a long score cuts nothing off the header or the scorecard" {
  set_time_limit(120s)
  var player = Player.new(:likeness, (60, 28))
  player.give_up_often(2000)
  expect unwrapped(player.press("")).contains("Family Likeness Score 10000 Par 7 Total 10000")
  _ = player.win_the_rest()
  screen = unwrapped(player.resize(each((80, 20), (80, 24), (60, 28))))
  expect screen.contains("4 Family Likeness 10000 par 7 ★ ☆ ☆")
}

test "a whole game's scorecard is never cut off" {
  set_time_limit(120s)
  var player = Player.new(:roll_call)
  player.saving = each(Saving.practice, failed_save)
  _ = player.win_the_rest()
  for columns in [60, 61, 79, 80, 81, 120] {
    for lines in 20..=30 {
      if is_too_small((columns, lines)) { continue }
      _ = player.resize((columns, lines))
      player.expect_nothing_is_cut("")
    }
  }
}

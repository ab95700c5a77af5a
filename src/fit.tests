import ./app { App }
import ./english { read_against }
import ./helpers { any_piece, blue, near_miss, opposite_of, peek, red, row_of, rule_of }
import ./keyboard { down, enter, home, keys_for, left, right, row_keys, tab, up }
import ./levels { Level }
import ./pieces { Piece, Row }
import ./player { Player, failed_save }
import ./rules { Clause, Kind }
import ./screen { bench_height, expect_bench_is_readable, fit_lines, fit_on, rows_named, theory_on }
import ./wording

test "a row is wrong in either column" {
  secret = rule_of(:at(:first, red))
  bench = Round.new(secret, ["rc", "bc", "yt rc", "rs bs"].map(initials => row_of(initials))).bench
  expect wrong_rows(bench, secret) == []
  expect wrong_rows(bench, rule_of(:all(any_piece))) == [2, 3]
  expect wrong_rows(bench, opposite_of(:all(any_piece))) == [1, 4]
  expect wrong_rows(bench, rule_of(:at(:first, blue))) == [1, 2, 4]
}

expect sentence_within([], 58, 1) == "Your theory fits every row on the bench."
expect sentence_within([4], 58, 1) == "Your theory gets row 4 wrong."
expect sentence_within([1, 3], 58, 1) == "Your theory gets rows 1 and 3 wrong."
expect sentence_within([1, 3, 4], 58, 1) == "Your theory gets rows 1, 3 and 4 wrong."

test "a list is shortened only if it doesn't fit" {
  wrong = [1, 2, 3, 4, 5, 6]
  expect sentence_within(wrong, 48, 1) == "Your theory gets rows 1, 2, 3, 4, 5 and 6 wrong."
  expect sentence_within(wrong, 47, 2) == "Your theory gets rows 1, 2, 3, 4, 5 and 6 wrong."
  expect sentence_within(wrong, 47, 1) == "Your theory gets rows 1, 2, 3 and 3 more wrong."
}

test "the longest numbers fit on one line of the narrowest terminal" {
  expect sentence_within(List.filled_by(56430, at => 10000 + at), 58, 1)
    == "Your theory gets rows 10000, 10001 and 56428 more wrong."
}

// The rest of these tests read the line from the screen.
const fits = "Your theory fits every row on the bench."

// It works the wrong rows out as a player would, from the bench and the theory's English.
fn expect_line_is_true(screen: Str, app: App) {
  bench = app.game.round.bench
  says = read_against(wording.sentence(app.editor.theory()), bench.map(evidence => evidence.row))
  wrong = List.filled_by(bench.size, at => at + 1).filter(n => says[n - 1] != bench[n - 1].passes)
  (named, more) = rows_named(screen)
  expect (fit_on(screen) == fits) == wrong.is_empty()
  expect wrong.starts_with(named) and named.size + more == wrong.size
  expect_bench_is_readable(screen, bench)
  expect more == 0 or bench_height(screen) == 2
}

test "the theory desk alone says which rows the theory gets wrong, for free" {
  var player = Player.with_seed(:two_locks, 5)
  opening = player.press("")
  expect not opening.contains("Your theory")

  screen = player.press(tab)
  expect theory_on(screen) == "the row has at least 1 red piece" and screen.contains("Score 0")
  expect screen.contains("when B▲ Y● fails?\n Your theory gets row 1 wrong.\n╭ Theory:")
  expect player.press(tab) == opening
}

test "the line takes in each experiment, and a pointer doesn't change it" {
  var player = Player.with_seed(:two_locks, 5)
  expect fit_on(player.press("1{enter}{tab}")) == "Your theory gets rows 1 and 3 wrong."
  expect fit_on(player.press("{tab}55{enter}{tab}")) == "Your theory gets rows 1, 3 and 4 wrong."

  screen = player.press("p")
  expect screen.contains("\n Look at row 3: R● fails, but your theory says it passes.\n")
  expect fit_on(screen) == "Your theory gets rows 1, 3 and 4 wrong." and screen.contains("Score 2")
}

test "the line follows a counterexample and each word, and is gone after a win" {
  var player = Player.with_seed(:two_locks, 5)
  expect fit_on(player.press("25{enter}{tab}221b")) == fits

  refuted = player.press("p")
  expect refuted.contains("Counterexample (+2): R● B● fails") and refuted.contains("Score 3")
  expect fit_on(refuted) == "Your theory gets row 4 wrong."

  mended = player.press("222")
  expect theory_on(mended) == "the second piece isn't blue"
  expect mended.contains("and your theory now agrees.\n")
  expect fit_on(mended) == "Your theory gets rows 1, 2 and 3 wrong."
  expect fit_on(player.press("{home}1131c2221b")) == fits

  won = player.press("p")
  expect won.contains("Solved!") and won.contains("Score 3") and fit_on(won) == ""
}

test "a long list wraps, and is gone after giving up" {
  var player = Player.with_seed(:two_locks, 5, (60, 40))
  for key in 1..=9 { _ = player.press("{key}{enter}") }
  expect fit_lines(player.press("{tab}31a"))
    == ["Your theory gets rows 2, 3, 4, 5, 6, 7, 8, 9, 10 and 11", "wrong."]
  expect not player.press("gy").contains("Your theory")
}

test "a list that would crowd out the bench counts its last rows, until there's room" {
  var player = Player.new(size: (80, 20))
  _ = player.fill_bench(90)
  screen = player.press("{tab}31a")
  expect fit_lines(screen) == [
    "Your theory gets rows 2, 3, 5, 6, 8, 9, 11, 12, 14, 15, 17, 18, 20, 21, 23,",
    "24, 26, 27, 29, 30, 32, 33, 35, 36, 38, 39, 41, 42, 44, 45 and 31 more wrong.",
  ]

  expect bench_height(screen) == 2
  expect fit_on(player.resize((80, 22))).ends_with(" 87, 89, 90 and 92 wrong.")
}

test "a long list is true and leaves the bench two lines, at every width" {
  set_time_limit(120s)
  var player = Player.new()
  player.saving = failed_save
  _ = player.fill_bench(200)
  _ = player.press("{tab}31")
  for columns in 60..=100 {
    screen = player.resize((columns, if columns < 80 { 28 } else { 20 }))
    expect_line_is_true(screen, player.app)
    expect not screen.replace("a row passes when…", "").contains("…")
  }
}

test "the line gives way to the bench only if the header wraps too, on the most crowded screen" {
  set_time_limit(120s)
  (times_given_up, has_line) = each((0, true), (200, false))
  var player = Player.new(:likeness, (60, 28))
  player.saving = failed_save
  player.give_up_often(times_given_up)
  kind = Kind { color: :yellow, shape: :triangle }
  clause = Clause { phrase: :more(kind, kind), is_negated: true }
  screen = player.press("{tab}{keys_for(:joined(clause, :just_one, clause))}p{right}{right}")
  expect bench_height(screen) == 2 and not screen.replace("a row passes when…", "").contains("…")
  expect fit_on(screen) == if has_line { "Your theory gets row 1 wrong." } else { "" }
}

type Tinker = press(u8) | type_theory(Rule) | nearly_win(Piece) | test_row(Row) | resize(u8, u8)
type Tinkering = List<Tinker> where it.size <= 15

test "the line is true of the theory as it's shown, and foretells a pointer" (
  level: Level,
  seed: u64,
  steps: Tinkering,
) {
  set_time_limit(120s)
  var player = Player.with_seed(level, seed, (80, 20))
  _ = player.fill_bench(each(0, 100))
  _ = player.press(tab)
  for step in steps {
    screen = match step {
      :press(key) => player.press([up, down, left, right, "1", "2", "3", "b", "t"][key % 9])
      :type_theory(theory) => player.press(home + keys_for(theory))
      :nearly_win(piece) => player.press(home + keys_for(near_miss(peek(player.app.game), piece)))
      :test_row(row) => player.press("{tab}{row_keys(row)}{enter}{tab}")
      :resize(wider, taller) =>
        player.resize((60 + wider % 40, taller % 8 + if wider % 40 < 20 { 28 } else { 20 }))
    }

    expect_line_is_true(screen, player.app)
    if player.app.marked() is some(at) { expect screen.contains("→{at + 1} ") }

    var proposer = copy player.app
    proposer.propose()
    expect (fit_on(screen) == fits) == (proposer.notice is not :verdict(:refuted_by(_)))
  }
}

// Plays random games, and compares the screen with what a player would have written down.
import ./english { read_against }
import ./game { Game }
import ./helpers { near_miss, peek, row_of, rows_of_size, rule_of }
import ./keyboard { enter, keys_for, row_keys, tab, up }
import ./levels { Level }
import ./pieces { Piece, Row }
import ./player { Player }
import ./rules { Kind, Rule }
import ./screen { column, unwrapped, written }
import ./wording

// What a player could write down during a round. It sorts rows by reading the secret's English, and
// is only told which counterexample the game chose.
type Notebook {
  secret: Text,
  // Each row has the word that its line on the bench ends with.
  rows: List<(Row, Text)>,
  score: Int,
}

fn Notebook.new(game: Game, score: Int) -> Notebook {
  rows = game.round.bench.map(evidence => (evidence.row, Text(" given")))
  Notebook { secret: wording.sentence(peek(game)), rows, score }
}

fn Notebook.passes(self, row: Row) -> Bool { read_against(@secret, [row])[0] }

fn Notebook.outcome(self, row: Row) -> Text {
  "{written(row)} {if @passes(row) { "passes" } else { "fails" }}"
}

fn Notebook.refutation(self, row: Row) -> Text {
  "{@outcome(row)}, but your theory says it {if @passes(row) { "fails" } else { "passes" }}."
}

fn Notebook.agrees(self, theory: Str, rows: [Row]) -> Bool {
  read_against(theory, rows) == read_against(@secret, rows)
}

// Returns the notice that the screen should show, and the position of the row that it should mark.
fn Notebook.experiment(edit self, row: Row) -> (Text, Int?) {
  if @rows.find_where(((known, _)) => known == row) is some(at) {
    return ("That's row {at + 1}, so it's free: {@outcome(row)}.", at)
  }

  @rows.push((row, ""))
  @score += 1
  ("{@outcome(row)}.", @rows.size - 1)
}

// The same, for a theory. `newest` is the last row on the game's bench.
fn Notebook.propose(edit self, theory: Str, newest: Row) -> (Text, Int?) {
  for size in 1..=5 {
    for at, (row, _) in @rows {
      if row.size == size and not @agrees(theory, [row]) {
        return ("Look at row {at + 1}: {@refutation(row)}", at)
      }
    }
  }

  for size in 1..=5 {
    if @agrees(theory, rows_of_size(size)) { continue }
    expect newest.size == size and not @agrees(theory, [newest])
    @rows.push((newest, " counterexample"))
    @score += 2
    return ("Counterexample (+2): {@refutation(newest)}", @rows.size - 1)
  }

  ("Your theory sorts every possible row as the secret does.", none)
}

fn Notebook.column(self, passes: Bool, marked: Int?) -> List<Text> {
  var lines = List<Text>()
  for at, (row, source) in @rows {
    arrow = if marked == at { "→" } else { "" }
    if @passes(row) == passes { lines.push("{arrow}{at + 1} {written(row)}{source}") }
  }

  lines
}

type Move =
  | test_row(Piece, List<Piece>)  // Only the first five pieces fit.
  | test_reversed(Piece, List<Piece>)
  | test_again(u8)
  | propose(Rule)
  | propose_a_near_miss(Piece)
  | propose_the_secret
  | give_up

type Moves = List<Move> where it.size <= 20

// Starts and ends at the desk for experiments, unless the round ends.
fn Player.make_move(edit self, move: Move, edit notebook: Notebook) -> (Text, Int?) {
  match move {
    :test_row(first, rest) => {
      _ = @press("{row_keys([first] + rest.first_items(6))}{enter}")
      notebook.experiment([first] + rest.first_items(4))
    }
    :test_reversed(first, rest) => {
      row = [first] + rest.first_items(4)
      _ = @press("{row_keys(row)}r{enter}")
      notebook.experiment(row.reversed())
    }
    :test_again(number) => {
      at = Int(number) % notebook.rows.size
      _ = @press("{up.repeat(notebook.rows.size - at)}{enter}")
      notebook.experiment(copy notebook.rows[at].0)
    }
    :propose(theory) => @propose(theory, edit notebook)
    :propose_a_near_miss(piece) => @propose(near_miss(peek(@app.game), piece), edit notebook)
    :propose_the_secret => @propose(peek(@app.game), edit notebook)
    :give_up => {
      _ = @press("gy")
      notebook.score += 5
      ("You gave up (+5).", none)
    }
  }
}

fn Player.propose(edit self, theory: Rule, edit notebook: Notebook) -> (Text, Int?) {
  _ = @press("{tab}{keys_for(theory)}p{tab}")
  newest = @app.game.round.bench.last() else panic("a bench is never empty")
  notebook.propose(wording.sentence(theory), newest.row)
}

// Plays the moves, and compares the screen with the notebook after each.
fn expect_notebook_agrees(level: Level, seed: u64, moves: [Move]) {
  var player = Player.with_seed(level, seed, (100, 50))
  var notebook = Notebook.new(player.app.game, 0), earlier_total = 0
  for move in moves {
    (notice, marked) = player.make_move(move, edit notebook)
    screen = player.press("")
    expect screen.lines().any(line => line.trim() == notice)
    for passes in [true, false] {
      expect column(screen, passes) == notebook.column(passes, marked)
        or player.app.game.is_complete()
    }

    expect screen.contains("Score {notebook.score}   Par")
    expect screen.lines()[0].trim().ends_with("Total {earlier_total + notebook.score}")
    expect screen.contains(player.app.game.current.level.hint)

    // Only the end of a round marks no row.
    expect screen.contains("The secret: ") == (marked is none)
    if marked is not none { continue }
    expect unwrapped(screen).contains("The secret: a row passes when {notebook.secret}.")
    if player.app.game.is_complete() { return }
    _ = player.press("n")
    if move is not :give_up { earlier_total += replace(edit notebook.score, 0) }
    notebook = Notebook.new(player.app.game, notebook.score)
  }
}

test "the screen agrees with a player's notebook" (level: Level, seed: u64, moves: Moves) {
  set_time_limit(120s)
  expect_notebook_agrees(level, seed, moves)
}

test "the screen agrees with the notebook through every sort of move, on every level" {
  set_time_limit(120s)
  yellow_square = Piece { color: :yellow, shape: :square }
  expect_notebook_agrees(each(Level.all), 1, [
    :test_row(yellow_square, row_of("rc bt")),
    :test_reversed(yellow_square, row_of("rt rs bc bs")),
    :propose(rule_of(:all(Kind {}))),
    :propose_a_near_miss(yellow_square),
    :propose_a_near_miss(yellow_square),
    :test_again(2),
    :give_up,
    :test_row(yellow_square, []),
    :propose_the_secret,
    :test_again(0),
  ])
}

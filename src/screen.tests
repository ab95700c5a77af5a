// Reads the text of a screen, as a player would. Nothing here uses the code that draws it.
import ./app { Dialog }
import ./pieces { Row, all_pieces }
import ./round { Evidence }

pub fn unwrapped(screen: Str) -> Text { screen.replace("│", " ").words().list().join(" ") }

// Returns the row as the screen should write it.
pub fn written(row: Row) -> Text {
  row
    .map(piece => "{["R", "B", "Y"][Int(piece.color)]}{["●", "▲", "■"][Int(piece.shape)]}")
    .join(" ")
}

// Returns the lines of the passing or the failing column, which it tells apart by their titles.
pub fn column(screen: Str, passes: Bool) -> List<Text> {
  title = if passes { "✓ Passes" } else { "✗ Fails" }
  other_title = if passes { "✗ Fails" } else { "✓ Passes" }
  is_first =
    screen.lines().any(line => line.cut_text(title).1 is some(rest) and rest.contains(other_title))
  halves = screen.lines().filter(line => line.contains("││")).map(line => line.cut_text("││"))
  halves
    .map(
      ((first, second)) => Text(
        if is_first { first } else { second else panic("it has a divider") }
      )
    )
    .map(half => half.replace("│", "").words().list().join(" "))
    .filter(line => not line.is_empty())
}

// Returns the numbers of the rows that are in sight in one column.
pub fn rows_in(screen: Str, passes: Bool) -> List<Int> {
  column(screen, passes).join(" ").replace("→", " ").words().filter_map(word => word.to_int())
}

// Returns whether the marked row is in the passing column, or none if it isn't in sight.
pub fn column_with_mark(screen: Str) -> Bool? {
  [true, false].first_where(passes => column(screen, passes).any(line => line.contains("→")))
}

pub fn bench_height(screen: Str) -> Size { screen.lines().count(line => line.contains("││")) }

// The bench has two lines or more, and each number on it is followed by all of that row's pieces.
pub fn expect_bench_is_readable(screen: Str, bench: [Evidence]) {
  expect bench_height(screen) >= 2
  for line in column(screen, true) + column(screen, false) {
    // The scroll bar can touch a line's last piece.
    words = line.replace("→", "").replace("┃", "").words().list()
    for at, word in words {
      number = word.to_int() else continue
      pieces = words[at + 1..].filter(later => all_pieces.any(piece => later == written([piece])))
      expect pieces.join(" ").starts_with(written(bench[number - 1].row))
    }
  }
}

pub fn desk_on(screen: Str) -> Str {
  screen.cut_text("Experiment").1 else panic("there's no desk")
}

// Returns the three lines of the theory's panel as one sentence, without the names of the forms.
pub fn theory_on(screen: Str) -> Text {
  lines = screen.lines()
  title = lines.find_where(line => line.contains("Theory:")) else panic("there's no theory")
  parts = lines[title + 1..title + 4].map(line => Text(line.cut_last(':').1 else line))
  Text(unwrapped(parts.join(" ")).trim_suffix(" and nothing else matters"))
}

// Returns the words inside the theory's panel, above its menu.
pub fn words_above_menu(screen: Str) -> Text {
  (_, some(panel)) = screen.cut_text("a row passes when…") else panic("there's no theory")
  lines = panel.lines()[1..]
  menu = lines.find_where(line => line.contains(") ") and not line.contains("(but not both)"))
  unwrapped(lines[..menu else panic("there's no menu")].join(" ").replace("─", " "))
}

// Returns what the screen says that the player's theory does with the marked row, if anything.
pub fn said_of_theory(screen: Str, evidence: Evidence) -> Bool? {
  if screen.contains("your theory says it passes") { return true }
  if screen.contains("your theory says it fails") { return false }
  if screen.contains("your theory now agrees") { evidence.passes } else { none }
}

// Returns the line about the theory, as it's wrapped. It runs up to the next panel.
pub fn fit_lines(screen: Str) -> List<Text> {
  lines = screen.lines()
  first = lines.find_where(
    line => line.starts_with(" Your theory fits") or line.starts_with(" Your theory gets")
  ) else return []
  count = lines[first..].find_where(line => line.starts_with("╭")) else panic("no panel follows")
  lines[first..first + count].map(line => Text(line.trim()))
}

pub fn fit_on(screen: Str) -> Text { fit_lines(screen).join(" ") }

// Returns the rows that the line names, and how many more it counts.
pub fn rows_named(screen: Str) -> (List<Int>, Int) {
  line = fit_on(screen)
  var numbers = line.replace(",", "").words().filter_map(word => word.to_int())
  more = if line.ends_with(" more wrong.") {
    numbers.pop() else panic("there's no count")
  } else {
    0
  }

  (numbers, more)
}

// Returns what's inside the box that has this title.
fn inside_box(screen: Str, title: Str) -> Text {
  lines = screen.lines()
  top = lines.find_where(line => line.contains("╭ {title} ")) else panic("there's no such box")
  (before, some(after)) = lines[top].cut_text("╭ {title} ") else panic("it's on this line")
  first = before.char_count()
  last = first + "╭ {title} {after.cut_text("╮").0}".char_count()
  var text = ""
  for line in lines[top + 1..] {
    chars = line.char_list()
    if chars[first] == '╰' { break }
    for char in chars[first..=last] { text.push_char(char) }
  }

  text
}

table dialog_title(dialog: Dialog) -> Str {
  :help       => "Guess the Secret Rule"
  :give_up    => "Give up and see the secret?"
  :quit       => "Quit?"
  :start_over => "Start over?"
}

// Returns the words of the open dialog, or else of the screen. They're sorted, so it doesn't matter
// which column they're in. It leaves out the bench and the row that's being built, which are drawn
// differently where there's more room.
pub fn sorted_words(screen: Str, dialog: Dialog?) -> List<Text> {
  var text = screen.lines().filter(line => not line.contains("││")).join(" ")
  if dialog is some(open) {
    text = inside_box(screen, dialog_title(open))
  } else if text.cut_text("╭ Experiment") is (above, some(panel)) {
    text = above + (panel.cut_text("Backspace").1 else panic("the desk has lost its keys"))
  }

  for mark in "│─╭╮╰╯".chars { text = text.replace("{mark}", " ") }
  text.words().map(word => Text(word)).sorted()
}

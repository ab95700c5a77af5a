// Which rows on the bench a theory gets wrong, and the line that says so. It's given the bench and
// never the round, so it has nothing to give away.
import extra/tui
import ./paint { run }
import ./round { Evidence, Round }
import ./rules { Rule }

// Returns the rows' numbers as the bench shows them, counting from 1.
pub fn wrong_rows(bench: [Evidence], theory: Rule) -> List<Int> {
  claim every number in result { 1 <= number <= bench.size }
  claim every at, evidence in bench {
    result.has(at + 1) == (theory.passes(evidence.row) != evidence.passes)
  }

  claim result.is_empty()
    == every evidence in bench { theory.passes(evidence.row) == evidence.passes }
  claim every at in 1..result.size { result[at - 1] < result[at] }

  var numbers = List<Int>()
  for at, evidence in bench {
    if evidence.refutes(theory) { numbers.push(at + 1) }
  }

  numbers
}

pub proof fn a_theory_fits_unless_it_would_get_a_pointer(round: Round, theory: Rule) {
  require round.status is :open

  claim match round.after_proposing(theory).1 {
    :refuted_by(at) => wrong_rows(round.bench, theory).has(at + 1)
    :win | :counterexample(_) => wrong_rows(round.bench, theory).is_empty()
  }
}

pub proof fn a_row_that_is_sorted_as_the_secret_sorts_it_is_never_named(
  round: Round,
  theory: Rule,
  at: Size,
) {
  require at < round.bench.size
  require theory.passes(round.bench[at].row) == round.true_secret().passes(round.bench[at].row)

  claim not wrong_rows(round.bench, theory).has(at + 1)
}

// Lists every row if there's room. Otherwise it lists as many as fit, but at least one.
pub fn sentence_within(wrong: [Int], width: Size, lines: Size) -> Text {
  // A row takes at least one column, so a huge list is never put into words just to be measured.
  most = min(wrong.size, width * lines)
  if fits_in(sentence(wrong, most), width, lines) { return sentence(wrong, most) }

  var listed = min(wrong.size, 1), too_many = most
  while listed + 1 < too_many {
    middle = (listed + too_many) / 2
    if fits_in(sentence(wrong, middle), width, lines) { listed = middle } else { too_many = middle }
  }

  sentence(wrong, listed)
}

fn fits_in(text: Str, width: Size, lines: Size) -> Bool {
  tui.wrap([run(text)], width).size <= lines
}

// Names this many of the rows, and counts the rest.
fn sentence(wrong: [Int], listed: Size) -> Text {
  var items = wrong[..listed].map(number => "{number}")
  if listed < wrong.size { items.push("{wrong.size - listed} more") }
  last = items.pop() else return "Your theory fits every row on the bench."
  if items.is_empty() { return "Your theory gets row {last} wrong." }
  "Your theory gets rows {items.join(", ")} and {last} wrong."
}

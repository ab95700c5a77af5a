import ./helpers { any_piece, assorted_rows, blue, red, row_of, rows_of_size, rule_of }
import ./pieces { Piece }
import ./search { shortest_difference }
import ./wording { sentence }

test "the levels follow one another, from 1 to 10" {
  expect Level.roll_call.number() == 1 and Level.roll_call.next() == :places
  expect Level.seesaw.number() == 10 and Level.seesaw.next() is none
}

test "the first six levels have one phrase, and the rest need both of theirs" (seed: u32) {
  var rng = random.new(seed)
  for level in Level.all {
    secret = level.deal(edit rng).secret
    expect (secret is :single(_)) == (level.number() <= 6)
    if secret is :joined(left, _, right) {
      expect shortest_difference(secret, :single(left)) is not none
      expect shortest_difference(secret, :single(right)) is not none
    }
  }
}

test "every level has many secrets" {
  level = each(Level.all)
  var rng = random.new(1), secrets = List<Rule>()
  for _ in 0..60 { secrets.push_unique(level.deal(edit rng).secret) }
  expect secrets.size >= 10
}

test "a secret is unfair if it's lopsided, or if half of it hardly matters" {
  var rng = random.new(1)
  sample = List.filled_by(sample_size, _ => random_row(edit rng))
  starts_red = Clause { phrase: :at(:first, red) }
  has_red = Clause { phrase: :count(:at_least, 1, red) }
  expect is_fair(:single(starts_red), sample)
  expect is_fair(:joined(starts_red, :either, Clause { phrase: :at(:last, blue) }), sample)
  expect not is_fair(rule_of(:all(red)), sample)
  expect not is_fair(rule_of(:all(any_piece)), sample)
  expect not is_fair(:joined(starts_red, :both, has_red), sample)
}

test "if the passing row fails when it's reversed, that's the failing row" (seed: u32) {
  var rng = random.new(seed)
  puzzle = Level.places.deal(edit rng)
  reversed: Row = puzzle.passing.reversed()
  expect puzzle.secret.passes(reversed) or puzzle.failing == reversed
}

// Returns the different secrets that the level gives in many deals.
fn secrets_of(level: Level) -> List<Rule> {
  var rng = random.new(1), secrets = List<Rule>()
  for _ in 0..500 { secrets.push_unique(level.deal(edit rng).secret) }
  secrets
}

// Returns the level's secrets that break a rule, in English.
fn secrets_without(level: Level, holds: fn(Rule) -> Bool) -> List<Text> {
  secrets_of(level).filter(secret => not holds(secret)).map(secret => sentence(secret))
}

test "a level's hint is true of its secrets" {
  level = each(Level.all)
  expect secrets_without(level, secret => is_hint_true(level.hint, secret)) == []
}

test "a secret never names one exact piece" {
  expect secrets_without(each(Level.all), secret => names_only_colors_or_shapes(secret)) == []
}

test "The Tangle's hint allows for a secret about variety" {
  variety = Clause { phrase: :variety(:exactly, 2, :color) }
  secret = Rule.joined(variety, :both, Clause { phrase: :at(:first, red) })
  expect secrets_of(:tangle).has(secret) and Level.tangle.hint.contains("variety")
}

// The tests below try the hints as a player would, by what a secret does and not how it's written.

fn cares_about_order(secret: Rule) -> Bool {
  rows_of_size(3).any(row => {
    secret.passes(row) != secret.passes([row[1], row[0], row[2]])
      or secret.passes(row) != secret.passes([row[0], row[2], row[1]])
  })
}

test "order matters in Procession, and not where the hint speaks only of what's there" {
  expect secrets_without(:procession, secret => cares_about_order(secret)) == []
  level = each(Level.roll_call, :head_count, :scales)
  expect secrets_without(level, secret => not cares_about_order(secret)) == []
}

test "no color or shape is special in Family Likeness" {
  (colors, shapes) = (each(0..3), each(0..3))
  expect secrets_without(:likeness, secret => rows_of_size(3).all(row => {
    renamed = row.map(piece => Piece {
      color: Color.all[(Int(piece.color) + colors) % 3],
      shape: Shape.all[(Int(piece.shape) + shapes) % 3],
    })

    secret.passes(renamed) == secret.passes(row)
  })) == []
}

// With "or (but not both)", a half that always held would leave just the opposite of the other.
test "a secret of two phrases is never just the opposite of one of them" {
  expect secrets_without(each(Level.all[6..]), secret => {
    secret is :joined(left, _, right) and [left, right].all(half => {
      opposite = Clause { ..half, is_negated: not half.is_negated }
      shortest_difference(secret, :single(opposite)) is not none
    })
  }) == []
}

// Returns the percentage of the rows that fit.
fn share(rows: [Row], fits: fn(Row) -> Bool) -> Int {
  100 * rows.count(row => fits(row)) / rows.size
}

// The dealer asks for 15% and 10% of a small sample. These bounds leave room for a lucky one.
test "a secret is fair on rows that the dealer hasn't seen" {
  set_time_limit(120s)
  var rng = random.new(2)
  rows = [2, 3, 4, 5].flat_map(size => {
    choices = rows_of_size(size)
    List.filled_by(500, _ => choices[rng.below(choices.size)])
  })

  level = each(Level.all)
  expect secrets_without(level, secret => 8 <= share(rows, row => secret.passes(row)) <= 92) == []
  expect secrets_without(level, secret => match secret {
    :single(_) => true
    :joined(left, _, right) =>
      [left, right].all(half => share(rows, row => half.holds(row) != secret.passes(row)) >= 4)
  }) == []
}

// Returns the score of a player who knows all of the level's secrets, and tests the row that splits
// the remaining ones most evenly. When no row does, the player proposes one of them.
fn careful_score(puzzle: Puzzle, secrets: [Rule], rows: [Row]) -> Int {
  secret = puzzle.secret
  var suspects =
    secrets.filter(rule => rule.passes(puzzle.passing) and not rule.passes(puzzle.failing))
  suspects.push_unique(secret)
  var score = 0
  loop {
    best = rows.min_by(row => imbalance(suspects, row)) else panic("there are rows")
    is_telling = imbalance(suspects, best) < suspects.size
    row = if is_telling {
      copy best
    } else {
      shortest_difference(suspects[0], secret) else return score
    }

    score += if is_telling { 1 } else { 2 }
    suspects.retain(rule => rule.passes(row) == secret.passes(row))
  }
}

fn imbalance(suspects: [Rule], row: Row) -> Int {
  (2 * suspects.count(rule => rule.passes(row)) - suspects.size).abs()
}

test "a careful player makes par" {
  set_time_limit(120s)
  level = each(Level.all)
  var rng = random.new(3), secrets = Set<Rule>(), scores = List<Int>()
  for _ in 0..5000 { secrets.add(level.deal(edit rng).secret) }
  rows = assorted_rows()
  for _ in 0..20 {
    scores.push(careful_score(level.deal(edit rng), secrets.keys(), rows))
  }

  expect scores.all(score => score <= level.par)
}

// Judges "the first piece is red or the last is blue" on 200 rows, of which these pass.
fn is_fair_with(only_left: Size, only_right: Size, both: Size) -> Bool {
  secret =
    Rule.joined(Clause { phrase: :at(:first, red) }, :either, Clause { phrase: :at(:last, blue) })
  var sample = List.filled(only_left, row_of("rc"))
  sample.grow_by(only_right, row_of("bc"))
  sample.grow_by(both, row_of("rc bc"))
  sample.grow_to(200, row_of("yc"))
  is_fair(secret, sample)
}

test is_fair_with {
  20, 20, 0   => true
  19, 20, 50  => false
  20, 19, 50  => false
  20, 20, 130 => true
  20, 20, 131 => false
}

import ./helpers { any_piece, blue, red, rule_of }
import ./search { shortest_difference }

test "the levels follow one another, from 1 to 10" {
  expect Level.roll_call.number() == 1 and Level.roll_call.next() == :places
  expect Level.seesaw.number() == 10 and Level.seesaw.next() is none
}

test "the first six levels have one phrase, and the rest need both of theirs" (seed: u32) {
  var rng = random.new(seed)
  for level in Level.all {
    secret = level.deal(edit rng).secret
    expect (secret is :single(_)) == (level.number() <= 6)
    if secret is :joined(left, _, right) {
      expect shortest_difference(secret, :single(left)) is not none
      expect shortest_difference(secret, :single(right)) is not none
    }
  }
}

test "every level has many secrets" {
  level = each(Level.all)
  var rng = random.new(1), secrets = List<Rule>()
  for _ in 0..60 { secrets.push_unique(level.deal(edit rng).secret) }
  expect secrets.size >= 10
}

test "a secret is unfair if it's lopsided, or if half of it hardly matters" {
  var rng = random.new(1)
  sample = List.filled_by(sample_size, _ => random_row(edit rng))
  starts_red = Clause { phrase: :at(:first, red) }
  has_red = Clause { phrase: :count(:at_least, 1, red) }
  expect is_fair(:single(starts_red), sample)
  expect is_fair(:joined(starts_red, :either, Clause { phrase: :at(:last, blue) }), sample)
  expect not is_fair(rule_of(:all(red)), sample)
  expect not is_fair(rule_of(:all(any_piece)), sample)
  expect not is_fair(:joined(starts_red, :both, has_red), sample)
}

test "if the passing row fails when it's reversed, that's the failing row" (seed: u32) {
  var rng = random.new(seed)
  puzzle = Level.places.deal(edit rng)
  reversed: Row = puzzle.passing.reversed()
  expect puzzle.secret.passes(reversed) or puzzle.failing == reversed
}

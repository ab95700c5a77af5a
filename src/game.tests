import ./helpers { opposite_of, peek, red, row_of }
import ./rules { Clause }

fn stars(level: Level, score: Size) -> Size { LevelScore { level, score }.stars() }

test stars {
  :places, 0  => 3
  :places, 5  => 3
  :places, 6  => 2
  :places, 10 => 2
  :places, 11 => 1
}

test "a round opens with one row that passes and one that fails" (level: Level, seed: u64) {
  expect Game.new(level, seed).round.bench.map(evidence => evidence.passes) == [true, false]
}

test "a seed decides the secrets" {
  expect peek(Game.new(:tangle, 7)) == peek(Game.new(:tangle, 7))
  expect peek(Game.new(:tangle, 7)) != peek(Game.new(:tangle, 8))
}

test "winning every level completes the game, and the scores add up" {
  var game = Game.new(:roll_call, 1)
  for level in Level.all {
    if level != :roll_call { game.start_next_round() }
    expect game.current == LevelScore { level, score: 0 }
    _ = game.experiment(row_of("rc"))
    _ = game.experiment(row_of("rc"))
    expect not game.is_complete()
    expect game.propose(peek(game)) == :win
  }

  expect game.is_complete() and game.total_score() == 10 and game.earlier.size == 9
}

test "giving up deals the same level again, and the score stays" {
  var game = Game.new(:seesaw, 1)
  first_secret = peek(game)
  _ = game.experiment(row_of("rc"))
  game.give_up()
  expect not game.is_complete()

  game.start_next_round()
  expect game.current == LevelScore { level: :seesaw, score: 6 } and game.earlier.is_empty()
  expect game.round.bench.size == 2 and peek(game) != first_secret
}

test "the secret that was just revealed isn't dealt again" {
  var game = Game.new(:roll_call, 1)
  for _ in 0..50 {
    revealed = peek(game)
    game.give_up()
    game.start_next_round()
    expect peek(game) != revealed
  }
}

test "a later round's secret comes from its own level" {
  var game = Game.new(:roll_call, 1)
  for level in Level.all {
    game.give_up()
    game.start_next_round()
    secret = peek(game)
    expect (secret is :single(_)) == (level.number() <= 6)
    expect (secret is :single(Clause { phrase: :order(_, _, _), .. })) == (level is :procession)
    _ = game.propose(secret)
    if not game.is_complete() { game.start_next_round() }
  }
}

test "the last secret isn't dealt again in other words" {
  var rng = random.new(1)
  no_red = opposite_of(:count(:at_least, 1, red))
  for _ in 0..100 {
    var round = new_round(:roll_call, no_red, edit rng)
    expect round.propose(no_red) != :win
  }
}

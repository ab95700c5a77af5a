import ./helpers { peek, row_of }

fn propose_the_secret(edit game: Game) { expect game.propose(peek(game)) == :win }

// Wins every level from this one on, with one experiment each.
fn whole_run(first: Level) -> Game {
  var game = Game.new(first, 1)
  loop {
    _ = game.experiment(row_of("rc"))
    propose_the_secret(edit game)
    if game.is_complete() { return game }
    expect Bests.won_in(game).best(:whole_game) is none
    game.start_next_round()
  }
}

test "a level counts once it's won, with the rounds that were given up" {
  var game = Game.new(:places, 1)
  expect Bests.won_in(game) == Bests.new()
  game.give_up()
  expect Bests.won_in(game) == Bests.new()
  game.start_next_round()
  propose_the_secret(edit game)
  expect Bests.won_in(game).scores == Map.of_pairs([(Goal.level(:places), 5)])
  game.start_next_round()
  expect Bests.won_in(game).scores == Map.of_pairs([(Goal.level(:places), 5)])
}

test "the whole game's best takes all ten levels in one game" {
  expect Bests.won_in(whole_run(:roll_call)).best(:whole_game) == 10

  var first_level = Game.new(:roll_call, 1), bests = Bests.won_in(whole_run(:places))
  propose_the_secret(edit first_level)
  bests.merge(Bests.won_in(first_level))
  expect bests.scores.size == 10 and bests.best(:whole_game) is none
}

fn bests_of(wins: [(Level, Int)]) -> Bests {
  var bests = Bests.new()
  for (level, score) in wins { bests.record(:level(level), score) }
  bests
}

test "bests are as good as others only if they match or beat every one" {
  old_wins = bests_of([(:roll_call, 3), (:places, 4)])
  expect bests_of([(:places, 4), (:scales, 9), (:roll_call, 2)]).are_as_good_as(old_wins)
  expect not bests_of([(:roll_call, 0), (:places, 5)]).are_as_good_as(old_wins)
  expect not bests_of([(:roll_call, 0)]).are_as_good_as(old_wins)
  expect Bests.new().are_as_good_as(Bests.new())
}

fn standing(level: Level, score: Size) -> Standing {
  bests_of([(:places, 4)]).standing_of(LevelScore { level, score })
}

test standing {
  :places, 3 => :new_best
  :places, 4 => :best_is(4)
  :places, 5 => :best_is(4)
  :scales, 9 => :new_best
}

test "the report has a line for each level, and one for the whole game" {
  var bests = Bests.new()
  bests.record(:level(:roll_call), 2)
  lines = bests.report()
  expect lines.size == 11 and lines[0] == "1 Roll Call: 2 (par 3)"
  expect lines[1] == "2 Places, Please: none (par 5)" and lines[10] == "Whole game: none (par 113)"
}

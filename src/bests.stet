// The lowest score that each level, and the whole game, has been won with.
import bytes { Bytes }
import ./game { Game, LevelScore }
import ./levels { Level }

pub type Goal = level(Level) | whole_game

pub type Bests { scores: Map<Goal, Int> }
  // A best is never lost, and never gets worse.
  claim every method {
    every goal: Goal { is_as_good(@best(goal), (old self).best(goal)) }
  }

pub Bests is Bytes { is_saved = true }
pub Bests is Equal

spec fn is_as_good(best: Int?, other: Int?) -> Bool {
  if other is some(limit) { best is some(score) and score <= limit }
}

pub fn Bests.new() -> Bests {
  claim every goal: Goal { result.best(goal) is none }

  Bests { scores: Map() }
}

pub fn Bests.best(self, goal: Goal) -> Int? { @scores.get(goal) }

// Returns the bests of a player who has played only this game.
pub fn Bests.won_in(game: Game) -> Bests {
  claim every level: Level {
    if result.best(:level(level)) is some(score) { has_won(game, level, score) }
  }

  claim every past in game.earlier { is_as_good(result.best(:level(past.level)), past.score) }
  claim if game.round.status is :won {
    is_as_good(result.best(:level(game.current.level)), game.current.score)
  }

  claim if every level in Level.all { result.best(:level(level)) is not none } {
    result.best(:whole_game) == game.total_score()
  } else {
    result.best(:whole_game) is none
  }

  var bests = Bests.new()
  for past in game.earlier {
    invariant bests.best(:whole_game) is none

    bests.record(:level(past.level), past.score)
  }

  if game.round.status is :won { bests.record(:level(game.current.level), game.current.score) }
  if Level.all.all(level => bests.best(:level(level)) is not none) {
    bests.record(:whole_game, game.total_score())
  }

  bests
}

// A game leaves a level behind only by winning it.
spec fn has_won(game: Game, level: Level, score: Int) -> Bool {
  (game.round.status is :won and game.current.level == level and game.current.score == score)
    or any past in game.earlier { past.level == level and past.score == score }
}

// Keeps the lower of each two bests.
pub fn Bests.merge(edit self, other: Bests) {
  claim every goal: Goal {
    is_as_good(@best(goal), other.best(goal))
      and (@best(goal) == (old self).best(goal) or @best(goal) == other.best(goal))
  }

  for goal, score in other.scores { @record(goal, score) }
}

pub fn Bests.merged(self, other: Bests) -> Bests {
  var bests = copy self
  bests.merge(other)
  bests
}

// Every goal that has a best in `other` has one here too, which is no higher.
pub fn Bests.are_as_good_as(self, other: Bests) -> Bool { @merged(other) == self }

fn Bests.record(edit self, goal: Goal, score: Int) {
  @scores[goal] = min(score, @best(goal) else score)
}

// How a win compares with the level's best before it.
pub type Standing = new_best | best_is(Int)

pub fn Bests.standing_of(self, win: LevelScore) -> Standing {
  claim (result is :new_best) == not is_as_good(@best(:level(win.level)), win.score)
  claim if result is :best_is(best) { @best(:level(win.level)) == best }

  if @best(:level(win.level)) is some(best) and best <= win.score {
    :best_is(best)
  } else {
    :new_best
  }
}

// Returns a line for each level, and then one for the whole game.
pub fn Bests.report(self) -> List<Text> {
  Level.all.map(level => @line("{level.number()} {level.title}", :level(level), level.par))
    + [@line("Whole game", :whole_game, Level.all.sum(level => level.par))]
}

fn Bests.line(self, name: Str, goal: Goal, par: Int) -> Text {
  best = if @best(goal) is some(score) { "{score}" } else { "none" }
  "{name}: {best} (par {par})"
}

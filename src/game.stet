// A run through the levels, and its score. As in golf, a lower score is better.
import bytes { Bytes }
import random { Rng }
import ./levels { Level }
import ./pieces { Row }
import ./round { Finding, Round, RoundSnapshot, Status, Verdict }
import ./rules { Rule }
import ./search { are_equivalent, shortest_difference }

// A counterexample is a row that the player didn't have to think of, so it costs more than an
// experiment. Otherwise guessing would beat testing.
pub const counterexample_cost = 2
pub const giving_up_cost = 5

pub data LevelScore { level: Level, score: Size }

pub fn LevelScore.stars(self) -> Size {
  claim 1 <= result <= 3
  claim (result == 3) == (@score <= @level.par)
  claim (result >= 2) == (@score <= 2 * @level.par)

  if @score <= @level.par { 3 } else if @score <= 2 * @level.par { 2 } else { 1 }
}

pub proof fn a_better_score_never_costs_a_star(better: LevelScore, worse: LevelScore) {
  require better.level == worse.level, better.score <= worse.score

  claim better.stars() >= worse.stars()
}

pub type Game {
  // The level that's being played. Its score includes any rounds that were given up.
  pub readonly current: LevelScore,
  pub readonly earlier: List<LevelScore> = [],
  pub readonly round: Round,
  rng: Rng,
}
  // The secret fits the level whose hint is on the screen.
  claim @current.level.allows(@round.true_secret())
  // The bench begins with the opening riddle.
  claim @round.bench.size >= 2 and @round.bench[0].passes and not @round.bench[1].passes
  claim every method { @keeps_open_round(old self) and @is_scored_since(old self) }
  // No move can go unnoticed by whatever saves the game.
  claim every method {
    identical(self, old self) or @progress() != (old self).progress()
  }

// A game as it's saved. As with a round, only the snapshot can be turned into bytes.
pub type GameSnapshot {
  current: LevelScore,
  earlier: List<LevelScore> = [],
  round: RoundSnapshot,
  rng: Rng,
}
  claim @current.level.allows(@round.true_secret())
  claim @round.bench.size >= 2 and @round.bench[0].passes and not @round.bench[1].passes

pub GameSnapshot is Bytes

pub fn Game.snapshot(self) -> GameSnapshot {
  GameSnapshot { current: @current, earlier: @earlier, round: @round.snapshot(), rng: @rng }
}

pub fn Game.resume(take snapshot: GameSnapshot) -> Game {
  GameSnapshot { current, earlier, round, rng } = take snapshot
  Game { current, earlier, round: Round.resume(round), rng }
}

// A round that was open still has its level, its secret and all of its evidence.
pub spec fn Game.keeps_open_round(self, before: Game) -> Bool {
  if before.round.status is :open {
    @current.level == before.current.level
      and @round.true_secret() == before.round.true_secret()
      and @round.bench.starts_with(before.round.bench)
  }
}

// During a round, the level's score rises by the price of what the player got, and by nothing else.
pub spec fn Game.is_scored_since(self, before: Game) -> Bool {
  if before.round.status is :open {
    gained = @round.bench.last_items(max(0, @round.bench.size - before.round.bench.size))
    @earlier == before.earlier
      and @current.score
        == before.current.score
          + gained.count(evidence => evidence.source is :experiment)
          + 2 * gained.count(evidence => evidence.source is :counterexample)
          + (if @round.status is :given_up { 5 } else { 0 })
      and every evidence in gained { evidence.source is not :given }
  }
}

pub fn Game.new(level: Level, seed: u64) -> Game {
  claim result.total_score() == 0
  claim result.current.level == level and is_fresh(result.round)

  var rng = random.new(seed)
  Game { current: LevelScore { level, score: 0 }, round: new_round(level, none, edit rng), rng }
}

pub fn Game.total_score(self) -> Int { @earlier.sum(past => past.score) + @current.score }

pub data Progress { current: LevelScore, status: Status }

pub fn Game.progress(self) -> Progress { Progress { current: @current, status: @round.status } }

pub fn Game.is_complete(self) -> Bool { @round.status is :won and @current.level.next() is none }

pub fn Game.experiment(edit self, row: Row) -> Finding {
  require @round.status is :open

  claim @total_score()
    == (old self).total_score()
      + if (old @round.bench).any(evidence => evidence.row == row) { 0 } else { 1 }
  claim (@round, result) == (old @round).after_experiment(row)

  finding = @round.experiment(row)
  if finding is :new(_) { @current.score += 1 }
  finding
}

pub fn Game.propose(edit self, theory: Rule) -> Verdict {
  require @round.status is :open

  claim @total_score()
    == (old self).total_score() + if result is :counterexample(_) { 2 } else { 0 }
  claim (@round, result) == (old @round).after_proposing(theory)

  verdict = @round.propose(theory)
  if verdict is :counterexample(_) { @current.score += counterexample_cost }
  verdict
}

pub fn Game.give_up(edit self) {
  require @round.status is :open

  claim @total_score() == (old self).total_score() + 5
  claim @round.status is :given_up and @round.bench == old @round.bench

  @round.give_up()
  @current.score += giving_up_cost
}

// Moves up a level after a win. After giving up, it deals the same level again.
pub fn Game.start_next_round(edit self) {
  require @round.status is not :open, not @is_complete()

  claim @total_score() == (old self).total_score()
  claim if old @round.status is :won {
    @current.level.number() == (old @current).level.number() + 1
      and @current.score == 0
      and @earlier == old @earlier + [old @current]
  } else {
    @current == old @current and @earlier == old @earlier
  }

  claim is_fresh(@round)
  claim not are_equivalent((old @round).true_secret(), @round.true_secret())

  if @round.status is :won and @current.level.next() is some(level) {
    @earlier.push(@current)
    @current = LevelScore { level, score: 0 }
  }

  @round = new_round(@current.level, @round.revealed_secret(), edit @rng)
}

// With this, a caller can claim that it moves on as `start_next_round` does, and does nothing else.
pub spec fn Game.after_starting_next_round(self) -> Game {
  var next = copy self
  next.start_next_round()
  next
}

// The new secret is never the one that the player has just been shown, in any wording.
fn new_round(level: Level, last_secret: Rule?, edit rng: Rng) -> Round {
  claim is_fresh(result) and level.allows(result.true_secret())
  claim if last_secret is some(last) { not are_equivalent(last, result.true_secret()) }

  loop {
    puzzle = level.deal(edit rng)
    if last_secret is some(last) and shortest_difference(last, puzzle.secret) is none { continue }
    return Round.new(puzzle.secret, [puzzle.passing, puzzle.failing])
  }
}

// The round is open, and has been given just a row that passes and a row that fails.
spec fn is_fresh(round: Round) -> Bool {
  round.status is :open
    and round.bench.size == 2
    and round.bench[0].passes
    and not round.bench[1].passes
    and every evidence in round.bench { evidence.source is :given }
}

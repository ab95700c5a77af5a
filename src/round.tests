import ./helpers { blue, circle, opposite_of, red, row_of, rule_of, triangle }

// The first piece is a triangle.
fn sample_round() -> Round {
  Round.new(rule_of(:at(:first, triangle)), [row_of("rt bc bc"), row_of("bc bc rt")])
}

test "the given rows are sorted by the secret" {
  expect sample_round().bench.map(evidence => evidence.passes) == [true, false]
}

test "an experiment joins the bench, but only once" {
  var round = sample_round()
  expect round.experiment(row_of("yt")) == :new(2)
  expect round.bench[2] == Evidence { row: row_of("yt"), passes: true, source: :experiment }
  expect round.experiment(row_of("yt")) == :known(2)
  expect round.experiment(row_of("bc bc rt")) == :known(1)
  expect round.bench.size == 3
}

test "a theory that fits the bench earns a counterexample, and then a pointer to it" {
  var round = sample_round()
  expect round.propose(rule_of(:at(:first, red))) == :counterexample(2)
  expect round.bench[2] == Evidence { row: row_of("rc"), passes: false, source: :counterexample }
  expect round.propose(rule_of(:at(:first, red))) == :refuted_by(2)
  expect round.bench.size == 3 and round.status is :open
}

test "a pointer is to the shortest row that refutes the theory, and the earliest of those" {
  var round = sample_round()
  expect round.propose(rule_of(:at(:first, blue))) == :refuted_by(0)
  for initials in ["yc", "yt rc", "bs rc"] { _ = round.experiment(row_of(initials)) }
  expect round.propose(rule_of(:at(:first, blue))) == :refuted_by(3)
}

test "the secret in other words wins, and only then is it revealed" {
  secret = rule_of(:all(circle))
  var round = Round.new(secret, [])
  expect round.revealed_secret() is none
  expect round.propose(opposite_of(:more(rules.Kind {}, circle))) == :win
  expect round.status is :won and round.revealed_secret() == secret
}

test "giving up reveals the secret" {
  var round = sample_round()
  round.give_up()
  expect round.status is :given_up and round.revealed_secret() == rule_of(:at(:first, triangle))
}

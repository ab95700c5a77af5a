// One secret, the evidence about it, and the verdict on each theory. The secret is private to this
// module, so the screen can't show it early.
import bytes { Bytes }
import ./pieces { Row }
import ./rules { Rule }
import ./search { are_equivalent, is_shortest_difference, shortest_difference }

pub type Source = given | experiment | counterexample

pub data Evidence { row: Row, passes: Bool, source: Source }

pub type Status = open | won | given_up

// The numbers are positions on the bench.
pub type Finding = new(Size) | known(Size)
pub type Verdict = win | refuted_by(Size) | counterexample(Size)

pub type Round { secret: Rule, pub readonly bench: List<Evidence>, pub readonly status: Status }
  // The bench never lies.
  claim every evidence in @bench { evidence.passes == @secret.passes(evidence.row) }
  // The secret stays fixed, and evidence is never changed or removed.
  claim every method { @secret == old @secret and @bench.starts_with(old @bench) }

// A round as it's saved. Its bytes give the secret away, so package.stet limits who can get one.
// Round itself must have no line for a format, since the screen could use it.
pub type RoundSnapshot { secret: Rule, pub readonly bench: List<Evidence>, status: Status }
  claim every evidence in @bench { evidence.passes == @secret.passes(evidence.row) }

pub RoundSnapshot is Bytes

pub fn Round.snapshot(self) -> RoundSnapshot {
  RoundSnapshot { secret: @secret, bench: @bench, status: @status }
}

pub fn Round.resume(take snapshot: RoundSnapshot) -> Round {
  RoundSnapshot { secret, bench, status } = take snapshot
  Round { secret, bench, status }
}

pub fn Round.new(secret: Rule, given: [Row]) -> Round {
  claim result.secret == secret and result.status is :open
  claim result.bench.size == given.size
  claim every at, evidence in result.bench {
    evidence.row == given[at] and evidence.source is :given
  }

  bench = given.map(row => Evidence { row, passes: secret.passes(row), source: :given })
  Round { secret, bench, status: :open }
}

pub fn Round.revealed_secret(self) -> Rule? {
  claim result == if @status is :open { none } else { some(@secret) }

  if @status is :open { none } else { @secret }
}

// A row that's on the bench already isn't added again.
pub fn Round.experiment(edit self, row: Row) -> Finding {
  require @status is :open

  claim @status is :open
  claim match result {
    :known(at) => @bench == old @bench and at < @bench.size and @bench[at].row == row
    :new(at) => is_added(old @bench, @bench, at, :experiment) and @bench[at].row == row
  }

  if @bench.find_where(evidence => evidence.row == row) is some(at) { return :known(at) }
  :new(@record(row, :experiment))
}

pub fn Round.propose(edit self, theory: Rule) -> Verdict {
  require @status is :open

  claim (result is :win) == are_equivalent(theory, @secret)
  claim @status == if result is :win { Status.won } else { Status.open }
  claim match result {
    :win => @bench == old @bench
    :refuted_by(at) => @bench == old @bench
      and at < @bench.size
      and theory.passes(@bench[at].row) != @secret.passes(@bench[at].row)
    :counterexample(at) => is_added(old @bench, @bench, at, :counterexample)
      and is_shortest_difference(theory, @secret, @bench[at].row)
  }

  // The player is never told that a theory is wrong without a row on the bench that shows it, and
  // never gets a counterexample when the bench had one already.
  claim (result is :win)
    == every evidence in @bench { theory.passes(evidence.row) == evidence.passes }
  claim if result is :counterexample(_) {
    every evidence in old @bench { theory.passes(evidence.row) == evidence.passes }
  }

  // A pointer is to the shortest row that refutes the theory, and the earliest of those.
  claim if result is :refuted_by(at) { is_plainest_refutation(@bench, theory, at) }

  if @shortest_refutation(theory) is some(at) { return :refuted_by(at) }
  if shortest_difference(theory, @secret) is some(row) {
    return :counterexample(@record(row, :counterexample))
  }

  @status = :won
  :win
}

pub fn Round.give_up(edit self) {
  require @status is :open

  claim @status is :given_up and @bench == old @bench

  @status = :given_up
}

// Claims in other modules can speak of the secret through these. No code can call them.
pub spec fn Round.true_secret(self) -> Rule { @secret }

pub spec fn RoundSnapshot.true_secret(self) -> Rule { @secret }

// With these two, a caller can claim that it passes a move on, and the answer back, unchanged.
pub spec fn Round.after_experiment(self, row: Row) -> (Round, Finding) {
  var next = copy self
  finding = next.experiment(row)
  (next, finding)
}

pub spec fn Round.after_proposing(self, theory: Rule) -> (Round, Verdict) {
  var next = copy self
  verdict = next.propose(theory)
  (next, verdict)
}

fn Round.record(edit self, row: Row, source: Source) -> Size {
  @bench.push(Evidence { row, passes: @secret.passes(row), source })
  @bench.size - 1
}

pub fn Evidence.refutes(self, theory: Rule) -> Bool { theory.passes(@row) != @passes }

// The shortest row is the easiest to check by eye.
fn Round.shortest_refutation(self, theory: Rule) -> Size? {
  var best: Size? = none
  for at, evidence in @bench {
    invariant match best {
      some(found) => found < at
        and @bench[found].refutes(theory)
        and is_plainest_refutation(@bench[..at], theory, found)
      none => every earlier in @bench[..at] { not earlier.refutes(theory) }
    }

    is_longer = best is some(found) and evidence.row.size >= @bench[found].row.size
    if evidence.refutes(theory) and not is_longer { best = at }
  }

  best
}

// The bench has gained just one row, at this position, which it didn't have before.
spec fn is_added(before: [Evidence], after: [Evidence], at: Int, source: Source) -> Bool {
  at == before.size
    and after.size == at + 1
    and after[at].source == source
    and every earlier in before { earlier.row != after[at].row }
}

// Each other row that the theory gets wrong is longer than this one, or as long and later.
spec fn is_plainest_refutation(bench: [Evidence], theory: Rule, at: Size) -> Bool {
  at < bench.size and every other, evidence in bench {
    if theory.passes(evidence.row) != evidence.passes {
      evidence.row.size > bench[at].row.size
        or (evidence.row.size == bench[at].row.size and other >= at)
    }
  }
}

// The ten levels, and how a fair secret is dealt for each.
part hints

import random { Rng }
import ./pieces { Color, Row, Shape, all_pieces, longest_row }
import ./rules { Clause, Feature, Joiner, Kind, Pair, Phrase, Place, Relation, Rule }
import ./search { are_equivalent }

// Par is a good score for the level.
pub table Level | title: Str        | par: Int | hint: Str {
  roll_call     | "Roll Call"       | 3        | "One color or shape must be there, or must not."
  places        | "Places, Please"  | 5        | "It's all about one place in the row."
  head_count    | "Head Count"      | 7        | "How many of something there are matters."
  likeness      | "Family Likeness" | 7        | "No color or shape is special, only which ones match."
  procession    | "Procession"      | 9        | "Two kinds of piece, and where one stands from the other."
  scales        | "The Scales"      | 10       | "Odd against even, or one kind against another."
  two_locks     | "Two Locks"       | 14       | "Two phrases must both hold. One is about a place."
  two_doors     | "Two Doors"       | 14       | "Either of two phrases will do. One is about a place."
  tangle        | "The Tangle"      | 20       | "Two phrases, and one is about order, likeness or variety."
  seesaw        | "The Seesaw"      | 24       | "One phrase or the other holds, but never both."
}

pub fn Level.number(self) -> Int { Int(self) + 1 }

pub fn Level.next(self) -> Level? { Level.all.get(Int(self) + 1) }

pub spec fn Level.allows(self, secret: Rule) -> Bool {
  is_hint_true(@hint, secret)
    and names_only_colors_or_shapes(secret)
    and (secret is :single(_)) == (@number() <= 6)
}

// The two rows are the player's first evidence.
pub data Puzzle { secret: Rule, passing: Row, failing: Row }

// A secret is judged on this many rows of the kind that a player might try.
const sample_size = 200

// Each column has to get this many of them, or experiments would nearly all go the same way.
const least_in_column = 30

// Each half of a secret has to decide this many, or it would be too faint to notice.
const least_decided = 20

pub fn Level.deal(self, edit rng: Rng) -> Puzzle {
  claim result.secret.passes(result.passing) and not result.secret.passes(result.failing)
  claim @allows(result.secret)
  claim if result.secret is :joined(left, _, right) {
    not are_equivalent(result.secret, :single(left))
      and not are_equivalent(result.secret, :single(right))
  }

  claim result.secret.passes(result.passing.reversed())
    or result.failing == result.passing.reversed()

  loop {
    secret = @draw_secret(edit rng)
    sample = List.filled_by(sample_size, _ => random_row(edit rng))
    if not is_fair(secret, sample) { continue }

    passing = sample.first_where(row => secret.passes(row)) else panic("a fair secret passes some")
    failing = sample.first_where(row => not secret.passes(row)) else panic("and it fails some")

    // The same pieces in the other column make the best opening riddle.
    reversed: Row = passing.reversed()
    return Puzzle {
      secret,
      passing,
      failing: if secret.passes(reversed) { failing } else { reversed },
    }
  }
}

fn is_fair(secret: Rule, sample: [Row]) -> Bool {
  passing = sample.count(row => secret.passes(row))
  if min(passing, sample.size - passing) < least_in_column { return false }

  :joined(left, _, right) = secret else return true
  [left, right].all(
    half => sample.count(row => half.holds(row) != secret.passes(row)) >= least_decided
  )
}

fn random_row(edit rng: Rng) -> Row {
  List.filled_by(rng.between(2, longest_row), _ => pick(all_pieces, edit rng))
}

fn pick<T: Copy>(items: [T], edit rng: Rng) -> T { items[rng.below(items.size)] }

fn Level.draw_secret(self, edit rng: Rng) -> Rule {
  claim @allows(result)

  match self {
    :roll_call => single(:presence, edit rng)
    :places => single(:place, edit rng)
    :head_count => single(:count, edit rng)
    :likeness => single(:likeness, edit rng)
    :procession => single(:order, edit rng)
    :scales => single(:balance, edit rng)
    :two_locks => joined([:presence, :count], [:both], [:place], edit rng)
    :two_doors => joined([:presence, :count], [:either], [:place], edit rng)
    :tangle => joined([:order, :likeness], [:both, :either], [:presence, :place], edit rng)
    :seesaw => joined([:presence, :count, :likeness], [:just_one], [:place], edit rng)
  }
}

// A family of clauses that are about equally hard to spot.
type Theme = presence | place | count | likeness | order | balance

fn single(theme: Theme, edit rng: Rng) -> Rule { :single(theme.draw(edit rng)) }

fn joined(left: [Theme], joiners: [Joiner], right: [Theme], edit rng: Rng) -> Rule {
  first = pick(left, edit rng).draw(edit rng)
  second = pick(right, edit rng).draw(edit rng)
  :joined(first, pick(joiners, edit rng), second)
}

// A secret speaks of a color or a shape, since any one of the nine pieces is rare in a short row.
const broad_kinds = Color.all.map(color => Kind { color }) + Shape.all.map(shape => Kind { shape })

fn Theme.draw(self, edit rng: Rng) -> Clause {
  [kind, other] = rng.sample(broad_kinds, 2) else panic("there are six kinds to take two from")
  feature = pick(Feature.all, edit rng)
  phrases: List<Phrase> = match self {
    :presence => [:count(:at_least, 1, kind), :count(:exactly, 0, kind)]
    :place => Place.all.map(place => Phrase.at(place, kind))
    :count => [
      :count(:at_least, 2, kind),
      :count(:exactly, 1, kind),
      :count(:exactly, 2, kind),
      :count(:at_most, 1, kind),
    ]
    :likeness => Pair.all.map(pair => Phrase.alike(pair, feature))
      + [:variety(:exactly, 2, feature), :variety(:exactly, 3, feature)]
    :order => Relation.all.map(relation => Phrase.order(kind, relation, other))
    :balance => [:even(kind), :more(kind, other)]
  }

  phrase = pick(phrases, edit rng)
  Clause { phrase, is_negated: reads_well_negated(phrase) and rng.chance(0.4) }
}

// A negated count is only another count, and few would guess that "the third piece isn't red" holds
// of a row that has no third piece.
table reads_well_negated(phrase: Phrase) -> Bool {
  :at(:first, _) or :at(:last, _)             => true
  :even(_) or :order(_, _, _) or :alike(_, _) => true
  else                                        => false
}

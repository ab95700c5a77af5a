// A clause as a series of choices, each from a menu. This is how a theory is put together.
import ./pieces { Color, Shape }
import ./rules { Amount, Clause, Comparison, Feature, Joiner, Kind, Pair, Phrase, Place, Relation }

// A phrase with its blanks still to be filled.
pub type Form = count | at | uniform | order | alike | variety | more | even

// What fills one blank.
pub type Choice =
  | form(Form)
  | negated(Bool)
  | comparison(Comparison)
  | amount(Amount)
  | kind(Kind)
  | other_kind(Kind)
  | place(Place)
  | relation(Relation)
  | pair(Pair)
  | feature(Feature)
  | joiner(Joiner?)  // This is none if the theory ends after its first clause.

const color_options: [Color?; 4] = [none, :red, :blue, :yellow]
const shape_options: [Shape?; 4] = [none, :circle, :triangle, :square]
const all_kinds = shape_options.flat_map(shape => color_options.map(color => Kind { color, shape }))

// Returns everything that could fill the same blank as this choice.
pub fn Choice.menu(self) -> List<Choice> {
  claim every other: Choice {
    if @has_same_blank(other) { result.has(other) }
  }

  match self {
    :form(_) => Form.all.map(form => Choice.form(form))
    :negated(_) => [:negated(false), :negated(true)]
    :comparison(_) => Comparison.all.map(comparison => Choice.comparison(comparison))
    :amount(_) => [:amount(0), :amount(1), :amount(2), :amount(3), :amount(4), :amount(5)]
    :kind(_) => all_kinds.map(kind => Choice.kind(kind))
    :other_kind(_) => all_kinds.map(kind => Choice.other_kind(kind))
    :place(_) => Place.all.map(place => Choice.place(place))
    :relation(_) => Relation.all.map(relation => Choice.relation(relation))
    :pair(_) => Pair.all.map(pair => Choice.pair(pair))
    :feature(_) => Feature.all.map(feature => Choice.feature(feature))
    :joiner(_) => [:joiner(none), :joiner(:both), :joiner(:either), :joiner(:just_one)]
  }
}

pub spec fn Choice.has_same_blank(self, other: Choice) -> Bool {
  match self {
    :form(_) => other is :form(_)
    :negated(_) => other is :negated(_)
    :comparison(_) => other is :comparison(_)
    :amount(_) => other is :amount(_)
    :kind(_) => other is :kind(_)
    :other_kind(_) => other is :other_kind(_)
    :place(_) => other is :place(_)
    :relation(_) => other is :relation(_)
    :pair(_) => other is :pair(_)
    :feature(_) => other is :feature(_)
    :joiner(_) => other is :joiner(_)
  }
}

pub table form_of(phrase: Phrase) -> Form {
  :count(_, _, _)   => :count
  :at(_, _)         => :at
  :all(_)           => :uniform
  :order(_, _, _)   => :order
  :alike(_, _)      => :alike
  :variety(_, _, _) => :variety
  :more(_, _)       => :more
  :even(_)          => :even
}

// What a form says before the player has filled its blanks.
pub table first_draft(form: Form) -> Phrase {
  :count   => :count(:at_least, 1, Kind { color: :red })
  :at      => :at(:first, Kind { color: :red })
  :uniform => :all(Kind { color: :red })
  :order   => :order(Kind { color: :red }, :right_before, Kind { color: :blue })
  :alike   => :alike(:ends, :color)
  :variety => :variety(:exactly, 2, :color)
  :more    => :more(Kind { color: :red }, Kind { color: :blue })
  :even    => :even(Kind { color: :red })
}

// Returns the clause's form, and then its blanks in the order that they're read.
pub fn choices_of(clause: Clause) -> List<Choice> {
  form = Choice.form(form_of(clause.phrase))
  negated = Choice.negated(clause.is_negated)
  match clause.phrase {
    :count(comparison, amount, kind) => [
      form,
      negated,
      :comparison(comparison),
      :amount(amount),
      :kind(kind),
    ]
    :at(place, kind) => [form, :place(place), negated, :kind(kind)]
    :all(kind) | :even(kind) => [form, negated, :kind(kind)]
    :order(kind, relation, other) => [
      form,
      negated,
      :kind(kind),
      :relation(relation),
      :other_kind(other),
    ]
    :alike(pair, feature) => [form, negated, :pair(pair), :feature(feature)]
    :variety(comparison, amount, feature) => [
      form,
      negated,
      :comparison(comparison),
      :amount(amount),
      :feature(feature),
    ]
    :more(kind, other) => [form, negated, :kind(kind), :other_kind(other)]
  }
}

// Returns the clause with this choice in the blank that it's for.
pub fn filled(clause: Clause, choice: Choice) -> Clause {
  match choice {
    :form(form) if form == form_of(clause.phrase) => clause
    :form(form) => Clause { phrase: first_draft(form) }
    :negated(is_negated) => Clause { ..clause, is_negated }
    else => Clause { ..clause, phrase: filled_phrase(clause.phrase, choice) }
  }
}

table filled_phrase(phrase: Phrase, choice: Choice) -> Phrase {
  :count(_, amount, kind)          | :comparison(new) => :count(new, amount, kind)
  :count(comparison, _, kind)      | :amount(new)     => :count(comparison, new, kind)
  :count(comparison, amount, _)    | :kind(new)       => :count(comparison, amount, new)
  :at(_, kind)                     | :place(new)      => :at(new, kind)
  :at(place, _)                    | :kind(new)       => :at(place, new)
  :all(_)                          | :kind(new)       => :all(new)
  :order(_, relation, other)       | :kind(new)       => :order(new, relation, other)
  :order(kind, _, other)           | :relation(new)   => :order(kind, new, other)
  :order(kind, relation, _)        | :other_kind(new) => :order(kind, relation, new)
  :alike(_, feature)               | :pair(new)       => :alike(new, feature)
  :alike(pair, _)                  | :feature(new)    => :alike(pair, new)
  :variety(_, amount, feature)     | :comparison(new) => :variety(new, amount, feature)
  :variety(comparison, _, feature) | :amount(new)     => :variety(comparison, new, feature)
  :variety(comparison, amount, _)  | :feature(new)    => :variety(comparison, amount, new)
  :more(_, other)                  | :kind(new)       => :more(new, other)
  :more(kind, _)                   | :other_kind(new) => :more(kind, new)
  :even(_)                         | :kind(new)       => :even(new)
  _                                | _                => panic("the phrase has no such blank")
}

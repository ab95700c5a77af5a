// Rules in English. Menus, theories and revealed secrets all get their words from here.
import ./menus { Choice, Form, choices_of, form_of }
import ./rules { Clause, Joiner, Kind, Phrase, Rule }

// `blank` is a position in the clause's choices, or none for the fixed words between them.
pub data Words { text: Text, blank: Size? = none }

pub fn sentence(rule: Rule) -> Text {
  match rule {
    :single(clause) => clause_text(clause)
    :joined(left, joiner, right) =>
      "{clause_text(left)} {joiner_label(joiner)} {clause_text(right)}"
  }
}

fn clause_text(clause: Clause) -> Text { words_of(clause).map(words => words.text).join("") }

pub fn words_of(clause: Clause) -> List<Words> {
  choices = choices_of(clause)
  var parts = List<Words>()

  // The first choice is the form, which has no words of its own.
  for blank, fixed in template(form_of(clause.phrase)).split('_').list() {
    if blank > 0 {
      parts.push(Words { text: label(choices[blank], clause.phrase), blank })
    }

    parts.push(Words { text: fixed })
  }

  parts
}

table template(form: Form) -> Str {
  :count   => "the row _ _ _ _"
  :at      => "the _ piece _ _"
  :uniform => "_ piece is _"
  :order   => "_ _ is _ a _"
  :alike   => "the row _ _ of the same _"
  :variety => "the row _ _ _ _"
  :more    => "the row _ more _ than _"
  :even    => "the row has an _ number of _"
}

// Returns the words for a choice, in the grammar that this phrase needs.
pub fn label(choice: Choice, phrase: Phrase) -> Text {
  match choice {
    :form(form) => title(form)
    :negated(is_negated) => polarity(form_of(phrase), is_negated)
    :comparison(comparison) => comparison.name.replace("_", " ")
    :amount(amount) => "{amount}"
    :kind(kind) => match phrase {
      :at(_, _) | :all(_) => as_predicate(kind)
      :count(_, 1, _) | :order(_, _, _) => singular(kind)
      else => "{singular(kind)}s"
    }
    :other_kind(kind) if phrase is :order(_, _, _) => singular(kind)
    :other_kind(kind) => "{singular(kind)}s"
    :place(place) => place.name.replace("_", "-")
    :relation(relation) => relation.name.replace("_", " ")
    :pair(:ends) => "first and last pieces"
    :pair(:neighbors) => "two neighbors"
    :pair(:any_two) => "two pieces anywhere"
    :feature(feature) if phrase is :variety(_, amount, _) and amount != 1 =>
      "different {feature.name}s"
    :feature(feature) => feature.name
    :joiner(joiner) => joiner_label(joiner)
  }
}

table title(form: Form) -> Str {
  :count   => "Count"
  :at      => "Place"
  :uniform => "All"
  :order   => "Order"
  :alike   => "Likeness"
  :variety => "Variety"
  :more    => "Compare"
  :even    => "Even/odd"
}

table polarity(form: Form, is_negated: Bool) -> Str {
  :at      | false => "is"
  :at      | true  => "isn't"
  :uniform | false => "every"
  :uniform | true  => "not every"
  :order   | false => "some"
  :order   | true  => "no"
  :even    | false => "even"
  :even    | true  => "odd"
  _        | false => "has"
  _        | true  => "doesn't have"
}

pub table joiner_label(joiner: Joiner?) -> Str {
  none            => "and nothing else matters"
  some(:both)     => "and"
  some(:either)   => "or"
  some(:just_one) => "or (but not both)"
}

fn singular(kind: Kind) -> Text {
  noun = if kind.shape is some(shape) { shape.name } else { "piece" }
  if kind.color is some(color) { "{color.name} {noun}" } else { noun }
}

fn as_predicate(kind: Kind) -> Text {
  if kind.shape is not none { return "a {singular(kind)}" }
  if kind.color is some(color) { color.name } else { "anything" }
}

// What the form is for, in the menu of forms.
pub table summary(form: Form) -> Str {
  :count   => "how many of something"
  :at      => "first, second or last"
  :uniform => "what every piece is"
  :order   => "before, or next to"
  :alike   => "two pieces that match"
  :variety => "colors or shapes used"
  :more    => "more of this than that"
  :even    => "an even or odd number"
}

// Settles the case that the words alone leave in doubt.
pub table fine_print(form: Form) -> Str {
  :count   => "To count the whole row, choose plain \"pieces\"."
  :at      => "If the row is too short for the place, \"is\" fails and \"isn't\" passes."
  :uniform => "For \"no piece is\", use Count with exactly 0."
  :order   => "It takes two separate pieces, and one such pair is enough."
  :alike   => "A lone piece is both first and last, but it isn't two pieces."
  :variety => "A row that's all one color has exactly 1 color."
  :more    => "A tie isn't more. A piece that fits both sides counts for both."
  :even    => "Zero is even."
}

// What a player may conclude about a secret before testing a row. Only claims and tests use this,
// and the dealer mustn't, or one slip would change both.
part of levels

// This goes by the hint's words, so a hint can't be reworded or moved without a look at this table.
// The families of phrases are named as in the menus.
table is_hint_true(hint: Str, secret: Rule) -> Bool {
  "One color or shape must be there, or must not." | :single(clause)              => is_about_presence(clause)
  "It's all about one place in the row." | :single(clause)                        => is_about_place(clause)
  "How many of something there are matters." | :single(clause)                    => is_about_number(clause)
  "No color or shape is special, only which ones match." | :single(clause)        => is_about_matching(clause)
  "Two kinds of piece, and where one stands from the other." | :single(clause)    => is_about_order(clause)
  "Odd against even, or one kind against another." | :single(clause)              => is_about_balance(clause)
  "Two phrases must both hold. One is about a place." | :joined(a, :both, b)      => is_about_place(a) != is_about_place(b)
  "Either of two phrases will do. One is about a place." | :joined(a, :either, b) => is_about_place(a) != is_about_place(b)
  "Two phrases, and one is about order, likeness or variety." | :joined(a, _, b)  => is_tangled(a) != is_tangled(b)
  "One phrase or the other holds, but never both." | :joined(_, :just_one, _)     => true
  _                                      | _                                      => false
}

fn is_about_presence(clause: Clause) -> Bool {
  clause.phrase is :count(:at_least, 1, _) | :count(:exactly | :at_most, 0, _)
}

fn is_about_place(clause: Clause) -> Bool { clause.phrase is :at(_, _) }

fn is_about_number(clause: Clause) -> Bool {
  clause.phrase is :count(_, amount, _) and amount > 0 and not is_about_presence(clause)
}

fn is_about_matching(clause: Clause) -> Bool { clause.phrase is :alike(_, _) | :variety(_, _, _) }

fn is_about_order(clause: Clause) -> Bool {
  clause.phrase is :order(kind, _, other) and kind != other
}

fn is_about_balance(clause: Clause) -> Bool {
  clause.phrase is :even(_) or (clause.phrase is :more(kind, other) and kind != other)
}

fn is_tangled(clause: Clause) -> Bool { is_about_order(clause) or is_about_matching(clause) }

// Wherever the secret describes a piece, it gives a color or a shape, and never both.
fn names_only_colors_or_shapes(secret: Rule) -> Bool {
  match secret {
    :single(clause) => has_broad_kinds(clause.phrase)
    :joined(left, _, right) => has_broad_kinds(left.phrase) and has_broad_kinds(right.phrase)
  }
}

fn has_broad_kinds(phrase: Phrase) -> Bool {
  match phrase {
    :count(_, _, kind) | :even(kind) | :all(kind) | :at(_, kind) => is_broad(kind)
    :more(kind, other) | :order(kind, _, other) => is_broad(kind) and is_broad(other)
    :alike(_, _) | :variety(_, _, _) => true
  }
}

fn is_broad(kind: Kind) -> Bool { (kind.color is none) != (kind.shape is none) }

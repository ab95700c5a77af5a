// The proof that any rule, and so any secret, can be built from the menus. The game calls nothing
// here, and none of it is a move that the player can make.
part of editor

// Whatever the editor holds, the player can turn it into any rule by picking from each menu in
// turn.
pub fn can_be_built(rule: Rule, start: Editor) -> Bool {
  claim result
  claim never panics

  var editor = copy start
  editor.move_to_start()
  is_offered = match rule {
    :single(clause) => editor.pick_clause(clause) and editor.pick_if_offered(:joiner(none))
    :joined(left, joiner, right) => editor.pick_clause(left)
      and editor.pick_if_offered(:joiner(joiner))
      and editor.pick_clause(right)
  }

  is_offered and editor.theory() == rule
}

fn Editor.pick_clause(edit self, clause: Clause) -> Bool {
  proved require @cursor == 0 or (@joiner is not none and @cursor == choices_of(@left).size + 1)

  claim result and @joiner == old @joiner
  claim @cursor == old @cursor + choices_of(clause).size
  claim if old @cursor == 0 { @left == clause } else { @left == old @left and @right == clause }

  spec start = @cursor
  wanted = choices_of(clause)
  for at, choice in wanted {
    invariant @cursor == start + at and @joiner == old @joiner
    invariant if start == 0 {
      agree_up_to(@left, clause, at)
    } else {
      @left == old @left and agree_up_to(@right, clause, at)
    }

    proof next_blank_agrees(if start == 0 { @left } else { @right }, clause, at)
    if not @pick_if_offered(choice) { return false }
  }

  true
}

fn Editor.pick_if_offered(edit self, choice: Choice) -> Bool {
  if not @menu().has(choice) { return false }
  @pick(choice)
  true
}

// The two clauses have the same choices in their first `count` blanks.
spec fn agree_up_to(a: Clause, b: Clause, count: Int) -> Bool {
  count <= choices_of(a).size
    and count <= choices_of(b).size
    and every at in 0..count { choices_of(a)[at] == choices_of(b)[at] }
}

proof fn next_blank_agrees(draft: Clause, wanted: Clause, at: Size) {
  require agree_up_to(draft, wanted, at), at < choices_of(wanted).size

  claim at < choices_of(draft).size and choices_of(draft)[at].has_same_blank(choices_of(wanted)[at])
  claim choices_of(wanted)[at] is not :joiner(_)
  claim agree_up_to(filled(draft, choices_of(wanted)[at]), wanted, at + 1)
}

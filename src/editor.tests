import ./helpers { blue, circle, red, rule_of }

fn after_picking(choices: [Choice]) -> Editor {
  var editor = Editor.new()
  for choice in choices { editor.pick(choice) }
  editor
}

test "any rule can be built from any other" (rule: Rule, start: Editor) {
  expect can_be_built(rule, start)
}

test "a joiner adds a second clause" {
  editor =
    after_picking([:form(:uniform), :negated(true), :kind(blue), :joiner(:either), :form(:even)])
  not_all_blue = Clause { phrase: :all(blue), is_negated: true }
  expect editor.theory() == :joined(not_all_blue, :either, Clause { phrase: :even(red) })
  expect editor.current() == :negated(false)
}

test "picking the same form again keeps its blanks" {
  var editor = after_picking([:form(:uniform), :negated(false), :kind(circle)])
  editor.move_to_start()
  editor.pick(:form(:uniform))
  expect editor.theory() == rule_of(:all(circle))
}

test "a second clause that's dropped can be brought back" {
  var editor =
    after_picking([:form(:uniform), :negated(false), :kind(red), :joiner(:both), :form(:more)])
  before = editor.theory()
  editor.move_back()
  editor.move_back()
  editor.cycle(-1)
  expect editor.theory() == rule_of(:all(red))
  editor.cycle(1)
  expect editor.theory() == before
}

test "cycling goes round the menu, and the cursor stops at both ends" {
  var editor = Editor.new()
  editor.move_back()
  editor.cycle(-1)
  expect editor.cursor == 0 and editor.theory() == rule_of(:even(red))

  editor.move_to_end()
  editor.move_on()
  editor.cycle(1)
  expect editor.cursor == 4 and editor.menu().is_empty() and editor.theory() == rule_of(:even(red))
}

// When the bench moves, and when it stays where the player scrolled it.
import ./keyboard {
  Presses, down, end, enter, home, left, page_down, page_up, right, tab, wheel_up_on_fails,
}
import ./paint { small_row }
import ./player { Player }
import ./screen { column, column_with_mark, rows_in }

test "a full bench scrolls to each new row, and to the row that a pointer names" {
  var player = Player.new()
  count = each(60, 120)
  expect player.fill_bench(count).contains("→{count + 2} ")
  expect player.press("{tab}211rp").contains("→1 B▲ B▲")
  expect not player.press(page_down).contains("→1 B▲ B▲")
  expect player.press("p").contains("→1 B▲ B▲")
}

test "Page Up and Page Down reach every row of both columns" {
  var player = Player.new()
  _ = player.fill_bench(60)
  var seen = player.press(page_up.repeat(9))
  for _ in 0..9 { seen.add(player.press(page_down)) }
  for at, evidence in player.app.game.round.bench {
    row = small_row(evidence.row).map(part => part.text).join("").trim()
    expect column(seen, evidence.passes).any(line => line.contains("{at + 1} {row}"))
  }
}

test "resizing the terminal goes back to the marked row" {
  var player = Player.new()
  _ = player.fill_bench(60)
  expect not player.press("{each("", tab)}{page_up.repeat(9)}").contains("→62 ")
  expect player.resize(each((80, 20), (80, 25), (60, 28))).contains("→62 ")
}

test "a marked row stays in sight as the line takes room from the bench" {
  set_time_limit(120s)
  var player = Player.new(size: each((80, 20), (80, 24), (60, 28)))
  count = each(4, 11, 60, 120)
  _ = player.fill_bench(count)
  for key in "{tab}31a1{tab}{tab}".chars { expect player.press("{key}").contains("→{count + 2} ") }
}

test "the line doesn't pull a bench that has been scrolled back to its marked row" {
  var player = Player.new()
  _ = player.fill_bench(60)
  top = copy column(player.press(page_up), false)[..2]
  for keys in [tab, "221t", "{home}31a", tab] {
    expect column(player.press(keys), false).starts_with(top)
  }
}

test "picking a word doesn't pull back a narrow bench, or hide its marked row" {
  var player = Player.with_seed(:two_locks, 5, (60, 28))
  for key in 1..=9 { _ = player.press("{key}{enter}") }
  expect player.press(tab).contains("→11 ")
  if each(true, false) {
    expect rows_in(player.press(page_up.repeat(2)), false) == [2, 3, 4, 5, 6, 7]
    expect rows_in(player.press("2"), false)[0] == 2
  } else {
    expect player.press("2").contains("→11 ")
  }
}

test "switching desks doesn't pull back a narrow bench" {
  var player = Player.with_seed(:two_locks, 5, (each(60, 66, 70), 28))
  for n in 0..27 { _ = player.press("{n / 9 + 1}{n % 9 + 1}{enter}") }
  expect rows_in(player.press("9{enter}{page_up.repeat(5)}"), false)[0] == 2
  expect rows_in(player.press(tab), false)[0] == 2
}

test "a bench that's scrolled to its end is still there after it has grown and shrunk" {
  var player = Player.new(size: each((80, 24), (60, 28)))
  _ = player.fill_bench(60)
  before = player.press("{tab}211rp{page_down.repeat(30)}")
  expect player.press("{tab}{tab}") == before
}

test "Page Up counts even while a column has room for all of its rows" {
  var player = Player.new(size: (60, 28))
  _ = player.fill_bench(14)
  expect rows_in(player.press("{tab}211rp{page_down}"), false)[0] > 2
  expect rows_in(player.press(tab), false)[0] == 2
  expect rows_in(player.press("{page_up}{tab}"), false)[0] == 2
}

test "a column that the wheel has scrolled stays there too" {
  var player = Player.new(size: (60, 28))
  at_end = rows_in(player.fill_bench(60), false)[0]
  top = rows_in(player.press(wheel_up_on_fails.repeat(3)), false)[0]
  expect top < at_end
  for keys in [tab, "2", tab] { expect rows_in(player.press(keys), false)[0] == top }
}

// Each stretch begins with some of the keys that may move the bench, and goes on with those that
// mustn't.
type Stretch { scrolls: List<u8>, edits: Presses }
type Stretches = List<Stretch> where it.size <= 5

const editing_keys: List<Text> = [
  tab,
  "1",
  "2",
  "3",
  "4",
  "6",
  "a",
  "t",
  left,
  right,
  down,
  home,
  end,
]

test "only the marked row can keep a bench from where it was scrolled to" (
  wider: u8,
  taller: u8,
  count: u8,
  stretches: Stretches,
) {
  set_time_limit(120s)
  (columns, lines) = each((80, 20), (60, 28))
  var player = Player.new(size: (columns + wider % 24, lines + taller % 8))
  var screen = player.fill_bench(10 + count % 120)
  for stretch in stretches {
    for number in stretch.scrolls.first_items(5) {
      answer = if player.app.desk is :theory { "{home}31a1p" } else { "1{enter}" }
      screen = player.press([page_up, page_down, answer][number % 3])
      if number % 3 == 2 { expect column_with_mark(screen) is not none }
    }

    screen = player.press([page_up, page_down][stretch.scrolls.size % 2])
    tops = [true, false].map(passes => (passes, rows_in(screen, passes)[0]))
    for key in stretch.edits {
      marked = column_with_mark(screen)
      screen = player.press(editing_keys[key % editing_keys.size])
      for (passes, top) in tops {
        if marked == passes and player.app.marked() is not none {
          expect column_with_mark(screen) == passes
        } else {
          // A column that has room to spare after its last row shows earlier ones too.
          (rows, bench) = (rows_in(screen, passes), player.app.game.round.bench)
          last =
            bench.find_last_where(evidence => evidence.passes == passes) else panic("one is given")
          expect rows[0] == top or (rows.has(top) and rows.has(last + 1))
        }
      }
    }
  }
}

test "the bench is scrolled as it was, once the terminal is large enough again" {
  var player = Player.new()
  _ = player.fill_bench(60)
  before = player.press(each("", page_up))
  _ = player.resize(each((200, 15), (200, 19), (40, 24), (40, 60), (79, 27)), "{page_up}{page_up}")
  expect player.resize((80, 24)) == before
}

test "the bench above a long list is scrolled as it was, once the terminal is large enough again" {
  var player = Player.new()
  _ = player.fill_bench(60)
  before = player.press("{tab}31a{each("", page_up, page_down.repeat(9))}")
  _ = player.resize(each((200, 15), (40, 60)))
  expect player.resize((80, 24)) == before
}

test "the bench is scrolled alike, whether or not the terminal was too small on the way" {
  set_time_limit(120s)
  var player = Player.new(), twin = Player.new()
  expect player.fill_bench(50) == twin.fill_bench(50)
  for size in [(60, 33), (60, 28), (60, 42), (80, 28), (80, 20)] {
    if each(true, false) { _ = player.resize((1, 1)) }
    expect player.resize(size) == twin.resize(size)
  }
}

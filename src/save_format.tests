import codec
import ./app { App }
import ./helpers { peek, row_of }
import ./levels { Level }
import ./save_files { contents_for, resumed_from }
import ./wording

test "a game reads back, and goes on to deal the same secrets" (level: Level, seed: u64) {
  var app = App.new(level, seed)
  var resumed = resumed_from(contents_for(app))
  for _ in 0..3 {
    expect resumed.game.round == app.game.round and resumed.game.current == app.game.current
    app.give_up()
    app.start_next_round()
    resumed.give_up()
    resumed.start_next_round()
  }
}

test "a save that's cut short, lengthened or changed in any byte is refused" {
  contents = contents_for(App.new(:two_locks, 5))
  expect decode<SavedGame>(contents + [0]) is none
  for at in 0..contents.size {
    expect decode<SavedGame>(contents[..at]) is none
    var changed = copy contents
    for _ in 1..256 {
      changed[at] = changed[at] +% 1
      expect decode<SavedGame>(changed) is none
    }
  }
}

test "a save has none of its secret's words" {
  app = App.new(each(Level.all), 5)
  contents = contents_for(app).lower_ascii()
  for word in wording.sentence(peek(app.game)).words() {
    expect word.size < 3 or not contents.contains(word)
  }
}

// The first version that saved wrote this, after `--new --level 7 --seed 5` and a few moves.
const early_save = [
  "cEZxN4FGBYf6ME815VC7h06V6cx13qIC5UQmX8CHVcAowMCHVcA2d+AAwInShKINv2LqoDCtZB+FhVWmhDizBx+VZ5yx",
  "l1WMDh/tU2DQszzFih9HRPb9sE+6hIK6QkR8A8Bm4mCDbQ+kzdfcw00ZguE88//DReTAmTkBguVEJl/AqFjgAMAjBILh",
  "PPP/wq1CwCV/guVEJl/gwDZ3AMCXF6QDFzJ1WWCwwJ1OogLlRCZfwKhYwPZhwIdVwDZ3AcCdTqIC5UQmX8CHVcA2d8Co",
  "WMD2YQDAMPCiAuVEJl/Ah1XAKMDAh1XANncBwAWyogLlRCZfwKhYwCjAwKhYwDZ3AIJ8CK1CowLlRCZfwKhYwCjAwKhY",
  "wDZ3wKhYwPZhAoQGVTnROv6P/4LhPPP/wq1CwMCQguVEJl/gwCjAAACC4Tzz/8KtQsAlf4LlRCZf4MA2dwDg",
].join("")

test "an early save still resumes, and is saved again as the same bytes" {
  contents = codec.from_base64(early_save) else panic("it isn't base64")
  var app = resumed_from(contents)
  expect contents_for(app) == contents
  expect app.game.current.score == 3 and app.game.round.bench[3].row == row_of("rc bc")
  expect peek(app.game) == peek(App.new(:two_locks, 5).game)
  expect wording.sentence(app.editor.theory()) == "the second piece is blue"
  app.recall(2)  // Row 3 was on the desk, and row 4 came after.
  expect app.draft == row_of("rc bc yc")
}

import ./app { App }
import ./helpers { peek }
import ./levels { Level }
import ./wording

fn saved_game(app: App) -> List<u8> { encode(SavedGame { workbench: app.snapshot() }) }

test "a game reads back, and goes on to deal the same secrets" (level: Level, seed: u64) {
  var app = App.new(level, seed)
  saved = decode<SavedGame>(saved_game(app)) else panic("it didn't read back")
  var resumed = App.resume(saved.workbench)
  for _ in 0..3 {
    expect resumed.game.round == app.game.round and resumed.game.current == app.game.current
    app.give_up()
    app.start_next_round()
    resumed.give_up()
    resumed.start_next_round()
  }
}

test "a save that's cut short, lengthened or changed in any byte is refused" {
  contents = saved_game(App.new(:two_locks, 5))
  expect decode<SavedGame>(contents + [0]) is none
  for at in 0..contents.size {
    expect decode<SavedGame>(contents[..at]) is none
    var changed = copy contents
    for _ in 1..256 {
      changed[at] = changed[at] +% 1
      expect decode<SavedGame>(changed) is none
    }
  }
}

test "a save has none of its secret's words" {
  app = App.new(each(Level.all), 5)
  contents = saved_game(app).lower_ascii()
  for word in wording.sentence(peek(app.game)).words() {
    expect word.size < 3 or not contents.contains(word)
  }
}

// These tests damage, move and put back the file of bests during play.
import server/scenarios { HostProcess, read_file_bytes, remove_file, run_command, write_file }
import ./keyboard { enter, tab }
import ./machine {
  is_folder, link, move, on_a_new_machine, open, press, quit, saved_app, saved_files, scores, seven,
  shows_as_saved, start_over, win, winning_keys, words_on,
}
import ./save_files { bests_path, folder_path, game_path }

const only_the_game_is_saved = "Your game is saved, but your best scores aren't."

// Returns what the file held.
fn cut_bests() -> List<u8> {
  whole = read_file_bytes(bests_path) else panic("there are no bests")
  write_file(bests_path, whole[..5])
  whole
}

// Wins level 1, and leaves the game at level 2.
fn set_best(score: Size) {
  window = open()
  _ = win(window, score)
  _ = press(window, "n")
  quit(window)
}

test "damaged bests don't stop the game from being saved" with scenarios {
  on_a_new_machine(() => {
    set_best(0)
    window = open(each("--new", ""))
    whole = cut_bests()
    expect press(window, "n1{enter}2{enter}").contains("Not saved")
    dialog = press(window, "q")
    window.type_text("y")
    expect window.wait_for_exit(1s) == 0 and read_file_bytes(bests_path) == whole[..5]
    expect press(open("--new"), "n").contains("Level 2/10 Places, Please Score 2 Par")

    expect dialog.contains(only_the_game_is_saved)
    expect window.terminal_output().contains("Your best scores aren't saved: {bests_path} has been")
    expect not window.terminal_output().contains("Your game isn't saved")
  })
}

test "a game with no win warns of damaged bests, until they're put back or moved away"
    with scenarios {
  on_a_new_machine(() => {
    set_best(0)
    window = start_over(each("", "--seed 5"))
    whole = cut_bests()
    expect press(window, "1{enter}").contains("Not saved")
    expect press(window, "q").contains(only_the_game_is_saved)
    expect press(window, "n").contains("Not saved")

    if each(true, false) { write_file(bests_path, whole) } else { remove_file(bests_path) }
    expect shows_as_saved(press(window, "2{enter}"), "Score 2 Par")
    expect press(window, "q").contains("Your game is saved.")
  })
}

test "a new game waits to replace the only record of a win" with scenarios {
  on_a_new_machine(() => {
    set_best(2)
    (old_game, window) = (read_file_bytes(game_path), open(seven))
    _ = cut_bests()
    expect press(window, "y1{enter}q").contains("Your game isn't saved.")
    expect read_file_bytes(game_path) == old_game

    remove_file(bests_path)
    expect shows_as_saved(press(window, "n2{enter}"), "Level 7/10 Two Locks Score 2 Par")
    expect scores()[0] == "1 Roll Call: 2 (par 3)"
  })
}

// These are all of level 1's secrets. Once each piece has been tested alone, the wrong ones get a
// pointer, which is free, and the keys that come after the win do nothing.
fn every_first_secret() -> Text {
  "rbycts".chars.map(kind => "1111{kind}p1120{kind}p").join("")
}

test "a new game that's waiting is saved once it has done as well as the old one" with scenarios {
  on_a_new_machine(() => {
    first = open()
    _ = win(first, 9)
    quit(first)
    (old_game, window) = (read_file_bytes(game_path), open("--new"))
    _ = cut_bests()
    expect press(window, "yq").contains("Your game isn't saved.")
    _ = press(window, "n" + List.filled_by(9, at => "{at + 1}{enter}").join(""))
    expect read_file_bytes(game_path) == old_game

    if each(true, false) {
      won = press(window, tab + every_first_secret())
      expect won.contains("Score 9, 6 over par. Your best is 9. Press n")
      expect read_file_bytes(game_path) != old_game and saved_app().game.round.status is :won
      expect press(window, "q").contains(only_the_game_is_saved)
    } else {
      won = press(window, "12345{enter}{tab}{every_first_secret()}")
      expect won.contains("Score 10, 7 over par. Your best is 9. Press n")
      expect read_file_bytes(game_path) == old_game
      expect press(window, "q").contains("Your game isn't saved.")
    }
  })
}

type Mishap = cut(u8) | move_away | put_back | nothing
type Mishaps = List<Mishap> where 1 <= it.size <= 8

fn Mishap.happen(self, whole: [u8]) {
  match self {
    :cut(size) => write_file(bests_path, whole[..size % whole.size])
    :move_away => remove_file(bests_path)
    :put_back => write_file(bests_path, whole)
    :nothing => {}
  }
}

test "whatever happens to the bests, my game is saved and I'm told the truth" (
  old_game_has_win: Bool,
  starts_over: Bool,
  is_seeded: Bool,
  mishaps: Mishaps,
) with scenarios {
  set_time_limit(120s)
  on_a_new_machine(() => {
    set_best(0)
    whole = read_file_bytes(bests_path) else panic("there are no bests")
    if not old_game_has_win { quit(start_over("--level 2")) }

    window = open(if is_seeded { seven } else { "--new --level 7" })
    (answer, level) = if starts_over { ("y", 7) } else { ("n", 2) }
    var would_lose_win = starts_over and old_game_has_win
    for score, mishap in mishaps {
      mishap.happen(whole)
      before = read_file_bytes(bests_path)
      is_damaged = before is not none and before != whole
      if not is_damaged { would_lose_win = false }

      screen = press(window, if score == 0 { answer } else { "{score}{enter}" })
      saved = saved_app().game.current
      expect (saved.level.number(), saved.score)
        == if would_lose_win { (2, 0) } else { (level, score) }
      expect screen.contains("Not saved") == is_damaged
      expect press(window, "q").contains(
        if would_lose_win {
          "Your game isn't saved."
        } else if is_damaged {
          only_the_game_is_saved
        } else {
          "Your game is saved."
        }
      )
      _ = press(window, "n")
      if is_damaged { expect read_file_bytes(bests_path) == before }
    }
  })
}

test "a win is compared with bests that were put back during play" with scenarios {
  on_a_new_machine(() => {
    set_best(0)
    quit(start_over())
    whole = cut_bests()
    window = open("--new")
    _ = press(window, "n")
    write_file(bests_path, whole)

    line = "Score 3, right on par. Your best is 0. Press n"
    expect win(window, 3).contains(line)
    window.signal(:kill)
    expect words_on(open()).contains(line) and scores()[0] == "1 Roll Call: 0 (par 3)"
  })
}

test "a win is compared with the bests on a disk that has come back" with scenarios {
  on_a_new_machine(() => {
    set_best(0)
    remove_file(game_path)
    move(folder_path, "/unplugged")
    link("/disk", folder_path)
    window = open()
    expect words_on(window).contains("Not saved")

    move("/unplugged", "/disk")
    _ = press(window, "1{enter}2{enter}3{enter}")
    screen = press(window, winning_keys("/disk/game.save"))
    expect shows_as_saved(screen, "Score 3, right on par. Your best is 0. Press n")
  })
}

test "a win is a new best once the bests have been moved away" with scenarios {
  on_a_new_machine(() => {
    set_best(0)
    window = start_over()
    move(each(bests_path, folder_path), "/elsewhere")
    expect shows_as_saved(win(window, 3), "Score 3, right on par. New best! Press n")
    expect scores()[0] == "1 Roll Call: 3 (par 3)"
  })
}

test "if the bests are damaged, a win is compared with the last that could be read" with scenarios {
  on_a_new_machine(() => {
    set_best(0)
    window = start_over()
    _ = cut_bests()
    screen = win(window, 3)
    expect screen.contains("right on par. Your best is 0. Press n") and screen.contains("Not saved")
  })
}

// A file is put in place from an earlier game, which won level 1 with 0 or with 2.
type Upset = put_bests(is_low: Bool) | put_game(is_low: Bool) | damage | remove_bests | unplug

// After each, the player may test a row. The disk is plugged back in before the next.
type Upsets = List<(Upset, Bool)> where it.size <= 6

// Returns the game and the bests that are left by a win with this score.
fn files_after_win(score: Size) -> (List<u8>, List<u8>) {
  set_best(score)
  files = saved_files()
  for path in [game_path, bests_path] { remove_file(path) }
  (files[game_path], files[bests_path])
}

// Returns what --scores says of level 1, or none if the bests are damaged or out of reach.
fn listed_best() -> Text? {
  result = run_command("--scores")
  if result.exit_code == 0 and is_folder("/disk") {
    Text(try result.stdout.words().get(3))
  } else {
    none
  }
}

test "a win's line agrees with what --scores could last say" (upsets: Upsets) with scenarios {
  set_time_limit(120s)
  on_a_new_machine(() => {
    (low, high) = (files_after_win(0), files_after_win(2))
    move(folder_path, "/disk")
    link("/disk", folder_path)
    write_file("/disk/bests.save", high.1)
    window = open()
    keys = winning_keys("/disk/game.save")

    var best = "2", score = 0
    for (upset, tests_row) in upsets {
      if not is_folder("/disk") { move("/unplugged", "/disk") }
      match upset {
        :put_bests(is_low) => write_file("/disk/bests.save", if is_low { low.1 } else { high.1 })
        :put_game(is_low) => write_file("/disk/game.save", if is_low { low.0 } else { high.0 })
        :damage => write_file("/disk/bests.save", "damaged")
        :remove_bests => remove_file("/disk/bests.save")
        :unplug => move("/disk", "/unplugged")
      }

      if tests_row {
        best = listed_best() else best
        score += 1
        _ = press(window, "{score}{enter}")
      }
    }

    best = listed_best() else best
    stands = best.to_int() is some(lowest) and lowest <= score
    expect press(window, keys).contains(if stands { "Your best is {best}." } else { "New best!" })
  })
}

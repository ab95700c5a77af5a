// These tests check what a player finds after stopping: the game, the bests, and a damaged save.
import server/scenarios {
  CommandResult, main_host, power_loss, remove_file, read_file_bytes, run_command, set_disk_fault,
  start_command, wait, write_file,
}
import ./keyboard { ctrl_c, down, enter, escape, tab, up }
import ./machine {
  is_folder, kill_at, on_a_new_machine, open, press, quit, saved_files, scores, screen_of, seven,
  shows_as_saved, start_over, win, winning_keys, words_on,
}
import ./main
import ./save_files { bests_path, game_path }
import ./screen { column_with_mark, desk_on, rows_in }

test "with no options, the game resumes where it was quit" with scenarios {
  on_a_new_machine(() => {
    first = open()
    expect press(first, "").contains("Level 1/10")
    expect press(first, "1{enter}{tab}221bq").contains("Your game is saved.")
    first.type_text("y")
    expect first.wait_for_exit(1s) == 0

    screen = press(open(), "")
    expect screen.contains("Welcome back.") and screen.contains("Score 1 Par 3")
    expect screen.contains("the second piece is blue")
  })
}

test "Ctrl-C, SIGTERM and a closed terminal save the desk too" with scenarios {
  on_a_new_machine(() => {
    first = open()
    _ = press(first, "{tab}221b")
    match each("key", "term", "hup") {
      "key" => first.type_text(ctrl_c)
      "term" => first.signal(:term)
      else => first.signal(:hup)
    }

    expect first.wait_for_exit(1s) is not none
    expect press(open(), "").contains("the second piece is blue")
  })
}

test "the quit dialog is true even if the game is killed there" with scenarios {
  on_a_new_machine(() => {
    first = open()
    expect press(first, "{tab}221bq").contains("Your game is saved.")
    first.signal(:kill)
    expect press(open(), "").contains("the second piece is blue")
  })
}

test "a start that finds no terminal saves no game" with scenarios {
  on_a_new_machine(() => {
    expect run_command("").exit_code == 1 and saved_files().is_empty()
  })
}

test "practice neither reads nor changes a save" with scenarios {
  on_a_new_machine(() => {
    write_file(game_path, "damaged")
    before = saved_files()
    window = open(each("--level 1", "--seed 5"))
    screen = press(window, "1{enter}gyq")
    expect screen.contains("start with --level 1.") and not screen.contains("Not saved")
    window.type_text("y")
    expect window.wait_for_exit(1s) == 0 and saved_files() == before
  })
}

test "the screen says Not saved until a later save works" with scenarios {
  on_a_new_machine(() => {
    first = open()
    last_good = read_file_bytes(game_path)
    set_disk_fault(each(:full, :error))
    screen = press(first, "1{enter}")
    expect screen.contains("Not saved") and screen.contains("Score 1 Par")
    expect press(first, "q").contains("Your game isn't saved.")
    expect press(first, "n{tab}{tab}").contains("Not saved")
    expect read_file_bytes(game_path) == last_good

    set_disk_fault(:ok)
    expect not press(first, "2{enter}").contains("Not saved")
    first.signal(:kill)
    expect press(open(), "").contains("Score 2 Par")
  })
}

test "if the last save fails, it says why on the way out" with scenarios {
  on_a_new_machine(() => {
    window = open()
    set_disk_fault(:full)
    window.type_text(ctrl_c)
    expect window.wait_for_exit(1s) == 130
    expect window.terminal_output().contains("Your game isn't saved: ")
  })
}

test "a counterexample can't be taken back by killing the game" with scenarios {
  on_a_new_machine(() => {
    kill_at(open(seven), "25{enter}{tab}221bp", "Counterexample")
    window = open()
    screen = words_on(window)
    expect screen.contains("Level 7/10") and screen.contains("Score 3 Par")
    expect screen.contains("1 Y● B▲ given | 2 B▲ Y● given 3 R▲ B▲ | 4 R● B● counterexample |")
    expect screen.contains("Welcome back.") and screen.contains("the second piece is blue")

    after = press(window, "p")
    expect after.contains("Look at row 4: R● B● fails, but your theory says it passes.")
    expect after.contains("Score 3 Par")
  })
}

test "giving up and the next deal can't be taken back by killing the game" with scenarios {
  on_a_new_machine(() => {
    kill_at(open(seven), "gy", "The secret:")
    second = open()
    expect words_on(second).contains("The secret:") and words_on(second).contains("Score 5 Par")
    kill_at(second, "n", "Why does")

    third = open()
    expect words_on(third).contains("1 R▲ Y● Y● Y▲ given | 2 R● R▲ given")
    screen = press(third, "gy")
    expect screen.contains("the row has at least 1 circle and the first piece is a triangle")
    expect screen.contains("Score 10 Par")
  })
}

test "a resumed game says which rows its theory gets wrong" with scenarios {
  on_a_new_machine(() => {
    kill_at(open(seven), "25{enter}{tab}221bp", "Counterexample")
    expect words_on(open()).contains("Welcome back. Your theory gets row 4 wrong. ╭ Theory:")
  })
}

test "a resumed bench has no row marked, and is scrolled to the top" with scenarios {
  on_a_new_machine(() => {
    first = open(seven)
    _ = press(first, List.filled_by(27, n => "{n / 9 + 1}{n % 9 + 1}{enter}").join(""))
    expect screen_of(first).contains("→29 ") and not rows_in(screen_of(first), false).has(2)
    quit(first)

    screen = screen_of(open())
    expect screen.contains("Score 27 ") and column_with_mark(screen) is none
    expect rows_in(screen, false)[0] == 2
  })
}

test "the desk and the row that's set aside come back, and so does a win" with scenarios {
  on_a_new_machine(() => {
    first = open(seven)
    copied = press(first, "25{enter}147{up}")
    first.type_text(ctrl_c)
    expect first.wait_for_exit(1s) == 130

    second = open()
    expect desk_on(words_on(second)) == desk_on(copied)
      and desk_on(copied).contains("red blue 7 Y●")
    expect press(second, down).contains("red blue yellow")
    expect press(second, "{tab}1131c2221bp").contains("Score 1, 13 under par Press n")
    expect press(second, "q").contains("Your game is saved.")
    second.type_text("y")
    expect second.wait_for_exit(1s) == 0

    third = open()
    screen = press(third, "n")
    expect screen.contains("Level 8/10") and screen.contains("Score 0 Par 14 Total 1")
    expect screen.contains("1 Y● Y● R▲ given | 2 B■ B■ given")
    expect win(third, 0).contains("Score 0, 14 under par Press n")
    expect scores().size == 11 and scores().all(line => line.contains(": none (par"))
  })
}

test "one window has the saved game, and only y starts over" with scenarios {
  on_a_new_machine(() => {
    first = open(seven)
    _ = press(first, "25{enter}")
    before = saved_files()
    refusal = CommandResult { exit_code: 1, stderr: "The saved game is open in another window.\n" }
    expect run_command("") == refusal and run_command("--new") == refusal

    practice = open("--level 7 --seed 5")
    expect words_on(practice).contains("Score 0 Par")
    _ = press(practice, "1{enter}gyn")
    quit(practice)
    expect saved_files() == before
    first.signal(:kill)

    asked = open("--new")
    expect words_on(asked).contains("Start over?") and words_on(asked).contains("Level 7/10")
    asked.type_text(ctrl_c)
    expect asked.wait_for_exit(1s) == 130 and saved_files() == before

    declined = open("--new")
    kept = press(declined, each("n", escape))
    expect kept.contains("Level 7/10") and kept.contains("Score 1 Par") and kept.contains("Welcome")
    quit(declined)

    kill_at(open("--new"), "y", "Level 1/10 Roll Call Score 0 Par")
    expect words_on(open()).contains("Level 1/10 Roll Call Score 0 Par")
  })
}

test "a game with no moves is unfinished, so --new asks first" with scenarios {
  on_a_new_machine(() => {
    quit(open(seven))
    window = open("--new")
    expect words_on(window).contains("Start over?") and words_on(window).contains("Level 7/10")
    screen = press(window, escape)
    expect screen.contains("Welcome back.") and screen.contains("Level 7/10 Two Locks Score 0 Par")
  })
}

test "of windows that start at the same time, just one gets the saved game" with scenarios {
  on_a_new_machine(() => {
    windows = simulate(only: [], () => {
      started = ["", seven, "--new"].map(arguments => start_command(arguments, has_terminal: true))
      wait(1m)
      started
    })

    refused = windows.filter(window => window.exit_code() == 1)
    expect refused.size == 2 and windows.count(window => words_on(window).contains("Why does")) == 1
    expect refused.all(window => window.terminal_output().contains("open in another window"))
  })
}

test "a damaged game is refused, and --new keeps each one" with scenarios {
  on_a_new_machine(() => {
    var kept = List<List<u8>>()
    for is_cut in [true, false] {
      window = open(seven)
      _ = press(window, "y25{enter}")
      quit(window)

      var damaged = read_file_bytes(game_path) else panic("it wasn't saved")
      if is_cut { damaged.truncate(damaged.size / 2) } else { damaged[20] ^= 1 }
      write_file(game_path, damaged)
      refusal = run_command("")
      expect refusal.exit_code == 1 and read_file_bytes(game_path) == damaged
      expect refusal.stderr.contains(game_path) and refusal.stderr.contains("--new")

      afresh = open("--new")
      expect words_on(afresh).contains("Level 1/10") and not words_on(afresh).contains("Start over")
      expect afresh.terminal_output().contains("It's kept as {game_path}.damaged-{kept.size + 1}.")
      quit(afresh)
      kept.push(damaged)
      expect kept.all(contents => saved_files().values().has(contents))
    }
  })
}

test "with nowhere to save, play goes on" with scenarios {
  scenarios.run(main.main, autostart: false, () => {
    size = each((80, 20), (60, 28))
    window = open(seven)
    window.resize(size.0, size.1)
    for (keys, text) in [
      ("", "Score 0"),
      ("25{enter}", "R▲ B▲ passes."),
      ("q", "Your game isn't saved."),
    ] {
      _ = press(window, keys)
      screen = words_on(window, size)
      expect screen.contains(text) and screen.contains("Not saved") and not screen.contains("…")
    }

    expect words_on(window, size).contains("Score 1 Par") and saved_files().is_empty()
  })
}

test "a win's line compares it with the level's best" with scenarios {
  on_a_new_machine(() => {
    first = start_over()
    expect win(first, 4).contains("Score 4, 1 over par. New best! Press n")
    quit(first)

    second = start_over()
    _ = press(second, "1{enter}2{enter}")
    kill_at(second, winning_keys(), "Score 2, 1 under par. New best! Press n")
    resumed = open()
    expect words_on(resumed).contains("Score 2, 1 under par. New best! Press n")
    quit(resumed)

    third = start_over()
    expect win(third, 2).contains("Score 2, 1 under par. Your best is 2. Press n")
    quit(third)

    fourth = start_over()
    _ = press(fourth, "gyn")
    expect win(fourth, 0).contains("Score 5, 2 over par. Your best is 2. Press n")
    expect scores()[0] == "1 Roll Call: 2 (par 3)"
    fourth.signal(:kill)
    expect words_on(open()).contains("Score 5, 2 over par. Your best is 2. Press n")
  })
}

test "--scores takes no other option, and makes no folder" with scenarios {
  on_a_new_machine(() => {
    expect run_command("--scores {each("--new", "--level 1", "--seed 5")}").exit_code == 2
    expect scores().size == 11 and not main_host().edit_disk(disk => disk.is_folder("/state"))
  })
}

test "the whole game's best is one game's, over any number of sittings" with scenarios {
  set_time_limit(120s)
  on_a_new_machine(() => {
    for _ in 0..2 {
      window = open()
      for _ in 0..5 {
        _ = press(window, "n")
        expect win(window, 1).contains("New best!")
      }

      quit(window)
    }

    expect scores()[9..] == ["10 The Seesaw: 1 (par 24)", "Whole game: 10 (par 113)"]
    again = open()
    expect words_on(again).contains("Level 1/10 Roll Call Score 0 Par 3 Total 0")
    expect not words_on(again).contains("Start over?")
    quit(again)

    _ = win(start_over("--level 10"), 0)
    expect scores()[9..] == ["10 The Seesaw: 0 (par 24)", "Whole game: 10 (par 113)"]
  })
}

test "damaged bests are refused, and --new keeps them without losing the game" with scenarios {
  on_a_new_machine(() => {
    first = open()
    _ = win(first, 4)
    quit(first)
    write_file(bests_path, "damaged")
    before = saved_files()
    for arguments in ["", "--scores"] {
      refusal = run_command(arguments)
      expect refusal.exit_code == 1 and refusal.stdout == "" and refusal.stderr.contains(bests_path)
    }

    expect saved_files() == before
    window = open("--new")
    expect words_on(window).contains("Start over?")
    expect read_file_bytes("{bests_path}.damaged-1") == before[bests_path]
    (key, best) = each(("y", "none"), ("n", "4"))
    _ = press(window, key)
    expect scores()[0] == "1 Roll Call: {best} (par 3)"
  })
}

test "damaged bests are refused even for a game that can't set any" with scenarios {
  on_a_new_machine(() => {
    first = open()
    _ = win(first, 0)
    quit(first)
    quit(start_over("--level 7 --seed 5"))
    write_file(bests_path, saved_files()[bests_path][..5])
    before = saved_files()
    refusal = run_command("")
    expect refusal.exit_code == 1 and saved_files() == before
    expect refusal.stderr.contains("{bests_path} has been cut short or changed.")
  })
}

test "the bests outlast a damaged game" with scenarios {
  on_a_new_machine(() => {
    first = open()
    _ = win(first, 4)
    quit(first)
    write_file(game_path, "")
    expect scores()[0] == "1 Roll Call: 4 (par 3)"
    expect win(open("--new"), 5).contains("Your best is 4.")
  })
}

test "whatever fails, a win that was shown as saved is kept, with its best" with scenarios {
  set_time_limit(120s)
  on_a_new_machine(() => {
    first = open()
    _ = win(first, 4)
    quit(first)
    window = start_over()
    keys = winning_keys()
    (tested, won) = simulate(() => (press(window, "1{enter}"), press(window, keys)))
    window.signal(:kill)
    power_loss()
    best = copy scores()[0]
    screen = words_on(open())

    // The score is 0 if the experiment wasn't saved, or if a panic took its key back.
    score = if screen.contains("Score 1 Par") { 1 } else { 0 }
    expect screen.contains("Score {score} Par")
    if shows_as_saved(tested, "Score 1 Par") { expect score == 1 }
    if shows_as_saved(won, "New best!") {
      expect screen.contains("Solved!") and won.contains("Score {score} Par")
    }

    expect screen.contains("Solved!") == screen.contains("New best!")
    expect best == "1 Roll Call: {if screen.contains("Solved!") { score } else { 4 }} (par 3)"
  })
}

test "whatever fails, starting over keeps a best that only the old game has" with scenarios {
  set_time_limit(120s)
  on_a_new_machine(() => {
    first = open()
    _ = win(first, 2)
    first.signal(:kill)
    remove_file(bests_path)  // It's as if the kill had come between the two files.

    window = open("--new --level 7")
    has_started = simulate(() => shows_as_saved(press(window, "y"), "Level 7/10"))
    window.signal(:kill)
    power_loss()
    expect scores()[0] == "1 Roll Call: 2 (par 3)"
    screen = words_on(open())
    expect screen.contains("Level 7/10") or (screen.contains("Solved!") and not has_started)
  })
}

test "whatever failed, a window that's still open saves again" with scenarios {
  set_time_limit(120s)
  on_a_new_machine(() => {
    window = open(seven)
    _ = simulate(() => press(window, "25{enter}"))

    // One that got SIGTERM may still be making its last save.
    if window.wait_for_exit(10s) is none {
      expect press(window, "q").contains("Your game is saved.")
    }
  })
}

test "a panic just after the file was replaced doesn't stop later saves" with scenarios {
  on_a_new_machine(() => {
    window = open(seven)
    _ = simulate(replay: "task_panic(Disk.sync_yielding, 2)", () => press(window, "25{enter}"))
    expect press(window, "q").contains("Your game is saved.")
  })
}

test "SIGTERM lets a save that's under way finish" with scenarios {
  on_a_new_machine(() => {
    window = open(seven)
    set_disk_fault(:slow(300ms))
    window.type_text("25{enter}")
    wait(100ms)
    window.signal(:term)
    expect window.wait_for_exit(10s) == 143 and not window.terminal_output().contains("Not saved")
    set_disk_fault(:ok)
    expect words_on(open()).contains("Score 1 Par")
  })
}

test "the saved game doesn't depend on the working folder" with scenarios {
  scenarios.run(
    main.main,
    autostart: false,
    settings: ["HOME=/home/ann", "XDG_STATE_HOME=state"],
    () => {
      first = open(seven)
      _ = press(first, "25{enter}")
      quit(first)
      expect saved_files().keys() == ["/home/ann/.local/state/secret-rule/game.save"]
      expect words_on(open()).contains("Level 7/10 Two Locks Score 1 Par")
        and not is_folder("state")
    },
  )
}

test "with only a relative path, there's nowhere to save" with scenarios {
  scenarios.run(
    main.main,
    autostart: false,
    settings: [each("XDG_STATE_HOME=state", "HOME=state")],
    () => {
      expect words_on(open(seven)).contains("Not saved") and not is_folder("state")
    },
  )
}

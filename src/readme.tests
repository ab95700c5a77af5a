// Plays the round that README.md shows. Keep the two the same.
import server/scenarios
import ./keyboard { enter, tab }
import ./machine { on_a_new_machine, open, press, quit, screen_of, words_on }
import ./screen { column }

test "the round in README.md runs as shown" with scenarios {
  on_a_new_machine(() => {
    window = open("--level 2 --seed 1")
    expect words_on(window).contains("It's all about one place in the row.")
    expect words_on(window).contains("Why does B▲ B▲ pass, when R▲ R● B● Y▲ fails?")
    expect press(window, "52{enter}").contains("B▲ R▲ passes.")
    expect press(window, "{tab}211b").contains("the first piece is blue")

    refuted = press(window, "p")
    expect column(screen_of(window), true) == ["1 B▲ B▲ given", "3 B▲ R▲"]
    expect column(screen_of(window), false) == ["2 R▲ R● B● Y▲ given", "→4 B● counterexample"]
    expect refuted.contains("Counterexample (+2): B● fails, but your theory says it passes.")
    expect refuted.contains("Your theory gets row 4 wrong.")

    won = press(window, "221tp")
    expect won.contains("The secret: a row passes when the second piece is a triangle.")
    expect won.contains("★ ★ ★ Score 3, 2 under par")
    expect press(window, "n").contains("Level 3/10")
    quit(window)
  })
}

stet 55 sha384:26ddffcae810c9e652173bd82c143449b901fbec22662ef3d37be99e9c436ea6b13803723d2f2c6d0cbd96cded67af8a

// All that this program may access. If its code needs more, stet check says what to add.
limits src/main.stet
  may run nothing
  may edit $XDG_STATE_HOME/secret-rule, $HOME/.local/state/secret-rule
  only src/save_folder may use files
  // A copy of the game would give its secret away, by being given up or by judging rows and
  // theories for free. So each move has one path from its key to the round.
  only src/main may use src/app.App.new
  only src/experiment_view may use src/app.App.test_draft
  only src/theory_view may use src/app.App.propose
  only src/dialogs may use src/app.App.give_up
  only src/outcome_view may use src/app.App.start_next_round
  only src/app may use src/game.Game.new, src/game.Game.start_next_round
  only src/app may use src/game.Game.experiment, src/game.Game.propose, src/game.Game.give_up
  only src/game may use src/round.Round.new
  only src/game may use src/round.Round.experiment, src/round.Round.propose, src/round.Round.give_up
  // A snapshot's bytes hold the secret. So there's one path between the round and its file, too.
  only src/game may use src/round.Round.snapshot, src/round.Round.resume
  only src/app may use src/game.Game.snapshot, src/game.Game.resume
  only src/save_folder may use src/app.App.snapshot, src/app.App.resume, src/save_format.stet
  only src/save_folder may use src/save_folder.ThisWindow, src/save_folder.ThisWindow.implement
  // Whoever starts a save could catch its bytes with a disk of its own.
  only src/sitting may use src/save_folder.SaveFolder.save_game
  only src/main may use src/sitting.stet

// How the latest save went. The folder gives this answer, and the screen and main report it.
pub type Saving =
  | practice  // Nothing is ever saved.
  | saved
  | only_game_saved(reason: Text)  // The bests are damaged or can't be written.
  | not_saved(reason: Text)

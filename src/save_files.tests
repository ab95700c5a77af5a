// Where the tests' saves are, and what a saved game's file holds.
import ./app { App }
import ./save_format { SavedGame }

pub const folder_path = "/state/secret-rule"
pub const game_path = "/state/secret-rule/game.save"
pub const bests_path = "/state/secret-rule/bests.save"

pub fn contents_for(app: App) -> List<u8> {
  save_format.encode(SavedGame { workbench: app.snapshot() })
}

pub fn resumed_from(contents: [u8]) -> App {
  saved = save_format.decode<SavedGame>(contents) else panic("it didn't read back")
  App.resume(saved.workbench)
}

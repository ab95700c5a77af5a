// Where the folder of saves belongs.
import settings

// Returns none if the environment names no usable place for it.
pub fn find() -> Path? {
  from_environment() catch _ { none }
}

fn from_environment() -> Path? {
  if_absolute(settings.path("XDG_STATE_HOME/secret-rule"))
    else if_absolute(settings.path("HOME/.local/state/secret-rule"))
}

// Any other path would give each working folder a saved game of its own.
fn if_absolute(take path: Path?) -> Path? {
  if path is some(given) and given.display().starts_with("/") { path } else { none }
}

#!/bin/sh
# Gives a copy of the screen's code each way to reach a game's saved form, and expects the compiler
# to refuse every one.
set -eu
project=$(dirname "$0")/..
cp -R "$project/package.stet" "$project/saved" "$project/src" .

# The first argument is the error, and each of the others is an expression that has to get it.
expect_refused() {
  error=$1
  shift
  for attempt in "$@"; do
    {
      printf 'import %s\n' bytes ./save_folder ./save_format ./sitting
      cat "$project/src/view.stet"
      printf '\npub fn pry(seen: App, edit folder: save_folder.SaveFolder) { _ = %s }\n' "$attempt"
    } > src/view.stet
    stet check src/main.stet > report 2>&1 || true
    if ! grep -q "^src/view.stet:.*error: $error" report; then
      echo "$attempt wasn't refused with $error:"
      cat report
      exit 1
    fi
  done
}

expect_refused unmet-trait \
  'bytes.encode(seen)' 'bytes.encode(seen.game)' 'bytes.encode(seen.game.round)'
expect_refused over-limits \
  'seen.snapshot()' 'seen.game.snapshot()' 'seen.game.round.snapshot()' \
  'save_format.decode<save_format.SavedGame>([])' 'save_folder.ThisWindow.expects_game([])' \
  'folder.save_game(seen, seen.wins())' 'sitting.Sitting.open(seen, true)' \
  'bytes.try_decode<app.Snapshot>([]).map(forged => App.resume(forged))' \
  'bytes.try_decode<game.GameSnapshot>([]).map(forged => Game.resume(forged))' \
  'bytes.try_decode<round.RoundSnapshot>([]).map(forged => round.Round.resume(forged))'

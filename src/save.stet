// Opens and saves the week, so that no copy of the game undoes what another has saved.
import io
import ./folder_lock
import ./known_weeks { KnownWeeks }
import ./save_file { Problem }
import ./week { Week }

// Reads the week, which is then this copy's until it ends. Returns none if no week has been saved.
pub fn open() -> Week? fails Problem {
  if save_file.find_folder() is some(folder) {
    make_and_lock(folder) catch io.Error(_) {}  // A week can be played with nowhere to save it.
  }

  saved = save_file.read() catch problem {
    folder_lock.release()
    fail problem
  }

  if saved is some(week) { KnownWeeks.add(week) }
  saved
}

// Replaces the save whole, even if a signal has told the program to stop.
pub fn write(week: Week) fails Problem {
  folder = save_file.find_folder()
    else fail Problem { message: "HOME isn't set", cause: :inaccessible }
  as_cleanup(() => {
    // If the folder is newer than this copy's week, another copy may have got there first.
    make_and_lock(folder)
    if has_anothers_week() {
      fail Problem { message: "another copy of the game has saved a week", cause: :another_copy }
    }

    // This comes first, since a write that fails may still have reached the file.
    KnownWeeks.add(week)
    save_file.overwrite(folder, week)
  }) catch io.Error(e) {
    fail Problem { message: e.unquoted(), cause: :inaccessible }
  }
}

// A folder that can't be locked at all is used without a lock.
fn make_and_lock(folder: Path) {
  io.make_folders(folder)
  if folder_lock.acquire(folder) is :held_elsewhere {
    fail Problem { message: "the week is open in another copy of the game", cause: :another_copy }
  }
}

// Every copy saves whole weeks, so a damaged save isn't another's progress. It may be replaced,
// since refusing would lose the good week that this copy has.
fn has_anothers_week() -> Bool {
  saved = save_file.read() catch Problem { cause: :damaged, .. } { none }
  saved is some(week) and not KnownWeeks.has(week)
}

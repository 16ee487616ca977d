// Keeps the week in a file under the player's home folder, for one copy of the game at a time.
import file_details
import io
import json
import settings
import unix { Metadata }
import ./plain_file
import ./symlinks
import ./week { Week }

pub type Cause = file | another_copy | link_out

// Why the save couldn't be read or written, in words for the player.
pub data Problem { message: Text, cause: Cause = :file }

// What this copy keeps until it ends. It isn't in the App, which is copied, as a lock can't be.
shared port ThisCopy = Holdings { keep_lock, drop_lock, has_locked, remember, knows }
default ThisCopy = Holdings {}

data LockedFolder { lock: io.Lock, identity: Metadata }

type Holdings {
  locked: LockedFolder? = none,
  // The week that it opened, and each that it has tried to save, since a failed save may be there.
  weeks: List<Week> = [],
}

fn Holdings.keep_lock(edit self, take locked: LockedFolder) { @locked = locked }
fn Holdings.drop_lock(edit self) { @locked = none }

fn Holdings.has_locked(self, identity: Metadata) -> Bool {
  @locked is some(locked) and locked.identity.is_same_file(identity)
}

fn Holdings.remember(edit self, week: Week) { @weeks.push(week) }
fn Holdings.knows(self, week: Week) -> Bool { @weeks.has(week) }

// Returns none if there's no home folder.
pub fn folder() -> Path? {
  settings.path("HOME/.stay-on-the-line") catch e { fail Problem { message: "{e}" } }
}

pub fn week_file(place: Path) -> Path { "{place}/week.json" }

pub const link_out_reason = "it's a link out of the save's folder"

fn encode(week: Week) -> Text {
  // Any week reads back as it was.
  claim (decode(result) == week) catch _ { false }

  json.encode(week)
}

// This tests Week's claims, so it refuses numbers that disagree.
fn decode(saved: [u8]) -> Week { json.decode_saved<Week>(saved) }

// Returns none if the file is missing.
fn contents_of(place: Path) -> List<u8>? fails Problem {
  file = week_file(place)
  if symlinks.leads_out(file, place) {
    fail Problem { message: "{file.display()}: {link_out_reason}", cause: :link_out }
  }

  plain_file.read(file) catch e { fail Problem { message: e.unquoted() } }
}

// Returns none if no week has been saved.
pub fn read() -> Week? fails Problem {
  place = try folder()
  file = week_file(place)
  saved = try contents_of(place)
  decode(saved) catch _ {
    fail Problem { message: "{file.display()}: it's damaged, or makes no sense" }
  }
}

// Keeps other copies out until this one ends. If the folder can't be made or locked, this goes on
// without, so that a week can still be played.
fn lock_folder(place: Path) fails Problem {
  io.make_folders(place) catch _ { return }
  identity = (file_details.metadata(place, true) catch _ { none }) else return
  if ThisCopy.has_locked(identity) { return }
  lock = io.lock("{place}/", 0s) catch e {
    if e.reason is not :busy { return }
    fail Problem { message: "the week is open in another copy of the game", cause: :another_copy }
  }

  ThisCopy.keep_lock(LockedFolder { lock, identity })
}

// Reads the week, which is then this copy's until it ends. Returns none if no week has been saved.
pub fn open() -> Week? fails Problem {
  if folder() is some(place) { lock_folder(place) }
  saved = read() catch problem {
    ThisCopy.drop_lock()
    fail problem
  }

  if saved is some(week) { ThisCopy.remember(week) }
  saved
}

fn has_anothers_week(place: Path) -> Bool {
  saved = contents_of(place) else return false
  week = decode(saved) catch _ { return false }
  not ThisCopy.knows(week)
}

// Replaces the save whole, even if a signal has told the program to stop.
pub fn write(week: Week) fails Problem {
  place = folder() else fail Problem { message: "HOME isn't set" }
  as_cleanup(() => {
    io.make_folders(place)

    // If the folder was made after this copy opened its week, another may have got there first.
    lock_folder(place)
    if has_anothers_week(place) {
      fail Problem { message: "another copy of the game has saved a week", cause: :another_copy }
    }

    ThisCopy.remember(week)
    io.save(week_file(place), encode(week))
  }) catch io.Error(e) {
    fail Problem { message: e.unquoted() }
  }
}

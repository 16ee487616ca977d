// Keeps the week in a file under the player's home folder.
import io
import json
import settings
import ./plain_file
import ./week { Week }

// Why the save couldn't be read or written, in words for the player.
pub data Problem { message: Text }

// Returns none if there's no home folder.
fn folder() -> Path? {
  settings.path("HOME/.stay-on-the-line") catch e { fail Problem { message: "{e}" } }
}

fn week_file(place: Path) -> Path { "{place}/week.json" }

// Whether this file is the save, by any name. A save that can't be looked up doesn't count, since
// `read` would refuse it, and so it wouldn't be replaced.
pub fn is_at(file: Path) -> Bool {
  (folder() is some(place) and io.is_same_file(file, week_file(place))) catch _ { false }
}

fn encode(week: Week) -> Text {
  // Any week reads back as it was.
  claim (decode(result) == week) catch _ { false }

  json.encode(week)
}

// This tests Week's claims, so it refuses numbers that disagree.
fn decode(saved: [u8]) -> Week { json.decode_saved<Week>(saved) }

// Returns none if no week has been saved.
pub fn read() -> Week? fails Problem {
  file = week_file(try folder())
  saved = try (plain_file.read(file) catch e { fail Problem { message: e.unquoted() } })
  decode(saved) catch _ {
    fail Problem { message: "{file.display()}: it's damaged, or makes no sense" }
  }
}

// Replaces the save whole, even if a signal has told the program to stop.
pub fn write(week: Week) fails Problem {
  place = folder() else fail Problem { message: "HOME isn't set" }
  as_cleanup(() => {
    io.make_folders(place)
    io.save(week_file(place), encode(week))
  }) catch e {
    fail Problem { message: e.unquoted() }
  }
}

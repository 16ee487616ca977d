// Where the week is saved, and its format.
import io
import json
import settings
import ./plain_file
import ./symlinks
import ./week { Week }

pub type Cause =
  | inaccessible  // There's no home folder, or a read or a write was refused.
  | damaged       // The file was read, and isn't a week.
  | link_out      // It's a link out of the save's folder.
  | another_copy  // Another copy of the game has the week open, or has saved one.

// Why the save couldn't be read or written, in words for the player.
pub data Problem { message: Text, cause: Cause }

pub const link_out_reason = "it's a link out of the save's folder"

// Returns none if there's no home folder.
pub fn find_folder() -> Path? fails Problem {
  settings.path("HOME/.stay-on-the-line") catch e {
    fail Problem { message: "{e}", cause: :inaccessible }
  }
}

pub fn path_in(folder: Path) -> Path { "{folder}/week.json" }

fn encode(week: Week) -> Text {
  // Any week reads back as it was.
  claim (decode(result) == week) catch _ { false }

  json.encode(week)
}

// This tests Week's claims, so it refuses numbers that disagree.
fn decode(saved: [u8]) -> Week { json.decode_saved<Week>(saved) }

// Returns none if no week has been saved.
pub fn read() -> Week? fails Problem {
  folder = try find_folder()
  file = path_in(folder)
  if symlinks.leads_out(file, folder) {
    fail Problem { message: "{file.display()}: {link_out_reason}", cause: :link_out }
  }

  contents = plain_file.read(file) catch e {
    fail Problem { message: e.unquoted(), cause: :inaccessible }
  }

  decode(try contents) catch _ {
    fail Problem { message: "{file.display()}: it's damaged, or makes no sense", cause: :damaged }
  }
}

// This takes no notice of other copies of the game, so go through `save.write`.
pub fn overwrite(folder: Path, week: Week) { io.save(path_in(folder), encode(week)) }

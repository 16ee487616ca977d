// Reads a letter that the player has written.
import io
import ./plain_file
import ./save_file
import ./symlinks

const max_letters = 2000
const byte_order_mark = "\u{feff}"

pub type Letter = List<Char> where 1 <= it.size <= max_letters

// Why a file was refused, in words for the player. They give away none of the letter.
pub data Refusal { reason: Text }

fn is_control(char: Char) -> Bool { Int(char) is 0..=0x1f | 0x7f..=0x9f }

fn parse(contents: [u8]) -> Letter fails Refusal {
  written = contents.utf8() else fail Refusal { reason: "it isn't UTF-8" }
  text = written.trim_prefix(byte_order_mark).replace("\r\n", "\n").replace("\t", " ")
  letter = text.trim_end_chars(ascii_set(" \n")).char_list()
  if letter.first_where(char => char != '\n' and is_control(char)) is some(control) {
    code = Int(control).hex(4).upper_ascii()
    fail Refusal { reason: "the letter has a control character, U+{code}" }
  }

  if letter.is_empty() { fail Refusal { reason: "the letter is empty" } }
  if letter.size > max_letters {
    fail Refusal {
      reason: "the letter is too long: it has {letter.size} letters, and may have {max_letters}",
    }
  }

  letter
}

// Refuses a link out of the save's folder, and the save itself by any name.
fn check_path(file: Path) fails Refusal {
  folder = (save_file.find_folder() catch _ { none }) else return
  if symlinks.leads_out(file, folder) { fail Refusal { reason: save_file.link_out_reason } }

  // The game never replaces a save that's a link out or can't be looked up, so those don't count.
  saved = save_file.path_in(folder)
  if symlinks.leads_out(saved, folder) { return }
  if (io.is_same_file(file, saved) catch _ { false }) {
    fail Refusal { reason: "it's the week's save, which the game changes" }
  }
}

pub fn read(file: Path) -> Letter fails Refusal {
  check_path(file)
  contents = plain_file.read(file) catch e {
    reason: Text = match e.reason {
      :not_file => "it isn't a plain file"
      :too_large => "it's over a megabyte"
      else => "it can't be read: {e.reason}"
    }

    fail Refusal { reason }
  }

  parse(contents else fail Refusal { reason: "there's no such file" })
}

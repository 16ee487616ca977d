// Tests of what holds on every screen.
import io
import ./night { Night }
import ./player { Player, Window, smallest_window, usual_window }
import ./save
import ./save_file { saved_at }
import ./screen_text { panel_words }
import ./tone { Tone }
import ./week { week_at }

with save_file

// Starts afresh and types these keys, and returns the screen a moment later, and whether it quit.
fn after_typing(size: Window, keys: Str) -> (Text, Bool) {
  io.remove(saved_at)
  var player = Player.at_title(0, size)
  player.press(keys)
  player.wait(2)
  (player.screen(), player.session.has_quit())
}

test "every screen can be drawn at any size, whatever is pressed" (
  columns: u8,
  rows: u8,
  choices: List<u8>,
) {
  var player = Player.at_title(0, (Int(columns), Int(rows)))
  for choice in choices.first_items(20) {
    events = player.session.active_events()
    player.session.send_event(events[choice % events.size])
    player.wait(2)
    if player.app.latest_call?.call is some(call) {
      expect call.near.letter.first_items(call.far.received.size) == call.far.received
    }
  }
}

test "when saving fails, every screen says so and still fits, until a save works" {
  night = each(Night.all)

  // This night's time gets the longest of Mabel's answers.
  save.write(week_at(night).after_dial().after_call(450, night.letter_size() - 1))
  Fs.free_bytes = 0
  var player = Player.at_title(0, smallest_window)
  player.press("w ")
  expect player.shows("q hang up NOT SAVED") and not player.shows("…")
  player.wait(12)
  expect player.shows("q quit NOT SAVED") and player.shows("Yes. ACK. Yes.\"")
  expect panel_words(player.screen()) == night.text and not player.shows("…")
  player.press("n")
  expect player.shows("Saving failed, but you can play on. {saved_at}: ") and not player.shows("…")

  Fs.free_bytes = 1_000_000
  player.press(" ")
  expect not player.shows("NOT SAVED") and save_file.read()?.tonight == (night.next() else :monday)
}

test "with Caps Lock on, I can steer, pause, hang up, redial and open the week" {
  var player = Player.at_title(0)
  player.press(" WWDD ")
  player.wait(12)
  call = player.app.game().call
  expect call.near.tone == Tone { pitch: 8, width: :wide } and call.far.tone == call.near.tone
  expect player.shows("20 of 575 letters 0:01.2") and player.shows("2200 Hz wide")
  for (keys, words) in [
    ("P", "ON HOLD"),
    ("Q", "You hung up"),
    ("R", "line 0 0 of"),
    ("QN", "line 1 0 of"),
  ] {
    player.press(keys)
    expect player.shows(words)
  }

  player = Player.at_title(0)
  player.press("W")
  expect player.shows("Credit 7:00.0 Next line 0")
}

test "on every screen, every capital does just what its small letter does" {
  size = each(usual_window, (40, 8))
  way_there = each("", " ", " d", " p", " q", "w", "w ", "w p", "w q")
  for letter in "abcdefghijklmnopqrstuvwxyz".chars {
    expect after_typing(size, "{way_there}{letter.upper_ascii()}")
      == after_typing(size, "{way_there}{letter}")
  }
}

import io
import ./player { Player, smallest_window }
import ./save
import ./save_file { saved_at }
import ./week { Week }

with save_file

test "the instructions fit, and the clock doesn't start until Space is pressed" {
  var player = Player.at_title(7, smallest_window)
  player.wait(10)
  expect player.screen().contains("Space dial line 7") and not player.screen().contains("…")
  player.press(" ")
  player.wait(10)
  expect player.app.game().call.ticks == 10 and not player.screen().contains("…")
}

test "the legend says which tones each kind of noise jams, before and during a call" {
  var player = Player.at_title(0, smallest_window)
  player.press(each("", " "))
  expect player.screen().contains("░░ jams a wide tone  ▒▒ jams medium too  ▓▓ jams them all")
}

test "the title screen counts my own letter, shows none of it, and still fits" {
  (size, count) = each((1, "1 letter"), (2000, "2,000 letters"))
  Fs.files[saved_at] = []
  var player = Player.at_title(0, smallest_window, "é".repeat(size).char_list())
  (keys, last_words) = each(("", "the meeting pitch, ♥."), ("w", "and press w again."))
  player.press(keys)
  expect player.shows("Your own letter will be sent. It has {count}.") and not player.shows("é")
  expect player.shows(last_words) and player.shows("q quit") and not player.shows("…")
}

test "w names a save that's cut in half and leaves it alone, and a single call still works" {
  save.write(Week.new(0))
  whole = io.read(saved_at)
  Fs.files[saved_at] = copy whole[..whole.size / 2]
  var player = Player.at_title(1, smallest_window)
  player.press("w")
  expect player.shows("The save can't be read") and player.shows(saved_at) and not player.shows("…")

  player.press(" ")
  player.wait(210)
  expect player.app.game().received_text().starts_with("My own Mabel")
  expect not player.shows("Credit") and not player.shows("AUNT")
  player.press("qq")
  player.app.leave()
  expect io.read(saved_at) == whole[..whole.size / 2]
}

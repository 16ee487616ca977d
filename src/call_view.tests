import ./player { Player, down, left, right, smallest_window, up, usual_window }
import ./playing { play_ticks }
import ./save_file
import ./screen_text { screen_words }
import ./tone { Tone }
import ./week { week_at }

with save_file

// The rows inside the panel of received text, without their spaces.
fn live_panel(screen: Str) -> List<Text> {
  rows = screen.lines().filter(line => line.starts_with("│"))
  rows.map(row => row.replace("│", "").replace(" ", ""))
}

// What it shows

test "the screen has the whole picture of the line, as far ahead as the window is wide" {
  (columns, rows) = each(smallest_window, (200, 50))
  var player = Player.in_call(Game.dial_single(0), (columns, rows))
  player.wait(60)
  var frame = tui.Frame.new((columns, scope.rows))
  scope.draw(edit frame, player.app.game())
  expect player.screen().lines()[1..1 + scope.rows] == frame.text().lines()
}

test "the screen shows what's on the wire, and the status for the player's aim" {
  var player = Player.in_call(Game.dial_single(0), smallest_window)
  player.wait(8)
  player.press(up)
  expect player.screen().contains("» Dear »")
  expect player.screen().contains("Press Space to announce 2000 Hz narrow.")
}

test "the letter appears as it arrives, beside the time" {
  var player = Player.in_call(Game.dial_single(0))
  player.wait(20)
  expect player.screen().contains("│ Dearest ▌")
  expect player.screen().contains("8 of {player.app.game().call.near.letter.size} letters  0:02.0")
}

test "the live panel ends with the newest letters, and is full once they overflow it" {
  size = each(smallest_window, usual_window)
  var player = Player.in_call(Game.dial_single(each(0..3)), size)
  while player.app.game().phase is :live {
    // A row may break at a space or inside a word, so spaces aren't compared.
    shown = live_panel(player.screen())
    text = "{player.app.game().received_text()}▌".replace(" ", "")
    expect shown.join("").ends_with("▌") and text.ends_with(shown.join(""))
    expect shown.join("") == text or shown.all(row => not row.is_empty())
    play_ticks(edit player.app.game(), 40)
  }
}

test "the live panel keeps my line breaks, and its cursor follows the last one" {
  var player = Player.in_call(Game.dial_single(0, "a\nb\nc".char_list()))
  player.wait(12)
  expect live_panel(player.screen()) == ["a", "b", "▌"]
}

test "the credit runs down in view, and stands out under 30 seconds" {
  // This is the widest that the header gets.
  week = week_at(:wednesday, 9998).after_dial().after_call(2899, 500)
  var player = Player.in_call(Game.dial_in_week(week), smallest_window)
  expect player.screen().contains("0:00.0  Credit 0:30.1")
  player.wait(1)
  expect player.screen().contains("0:00.1  Credit 0:30.0")
  player.wait(1)
  player.press(each("", "p", "q"))
  expect screen_words(player.screen())
    .starts_with("Wednesday line 9999 500 of 560 letters 0:00.2 LOW CREDIT 0:29.9 ")
}

// Its keys

test "the arrows or WASD aim, and Space or Enter announces" {
  var player = Player.in_call(Game.dial_single(0))
  player.press(each("{up}{up}{up}{down}{right}{right}{left} ", "wwwsdda\r"))
  player.wait(8)
  expect player.app.game().call.far.tone == Tone { pitch: 8, width: :medium }
}

test "no other key announces the aim" {
  var player = Player.in_call(Game.dial_single(0))
  player.press("{up}{right}{down}{left}wdsa{up}pp\tnrx")
  player.wait(3 * protocol.round_trip_ticks)
  expect player.app.game().aim != tone.meeting_tone and player.app.game().call.ticks == 24
  expect player.app.game().call.near.wanted is none
    and player.app.game().call.far.tone == tone.meeting_tone
}

test "p holds the call, and nothing can be announced meanwhile" {
  var player = Player.in_call(Game.dial_single(0))
  player.wait(10)
  player.press("p{up}")
  player.wait(10)
  expect player.screen().contains("ON HOLD") and player.app.game().call.ticks == 10
  player.press(each("p", " "))
  player.wait(10)
  expect player.app.game().call.ticks == 20 and player.app.game().call.far.tone == tone.meeting_tone
}

test "Enter dials from the title screen, and ends a hold without announcing the aim" {
  var player = Player.at_title(0)
  player.press("\r")
  player.wait(12)
  player.press("wp\r")
  player.wait(16)
  expect player.shows("12 of 575 letters 0:02.8")
  expect player.shows("Press Space to announce 2000 Hz narrow.")
}

// In a small window

test "a window that's too small puts the call on hold" {
  var player = Player.in_call(Game.dial_single(0))
  player.wait(10)
  player.resize(each((71, 24), (80, 21)))
  player.wait(10)
  expect player.screen().contains("at least 72 by 22")
  player.resize(usual_window)
  player.wait(10)
  expect player.screen().contains("ON HOLD") and player.app.game().call.ticks == 10
}

test "a dial in a window that's too small costs its fee, and is on hold from the start" {
  var player = Player.at_title(0, (71, 22))
  player.press("w ")
  player.wait(50)
  expect player.shows("at least 72 by 22")
  player.resize(smallest_window)
  expect player.shows("ON HOLD") and player.shows("0:00.0 Credit 6:55.0")
  player.press("p")
  player.wait(12)
  expect player.shows(" 4 of 575 letters 0:01.2 Credit 6:53.8")
}

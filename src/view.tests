// A Session runs the view with no terminal.
import io
import system { FakeDisk }
import extra/tui
import ./bands
import ./game { Game, delivered_in }
import ./night { Night }
import ./player { Player, Window, down, left, right, smallest_window, up, usual_window }
import ./playing { announce_at, play_ticks, play_to_end }
import ./save { env_with_home, saved_at }
import ./screen_text { has_words, panel_words, screen_words }
import ./tone { Tone }
import ./week { Week, week_at, week_with }
import ./widgets { min_columns, min_rows }
import ./protocol
import ./report
import ./scope

with Env = env_with_home(), Fs, Disk, FileInfo, FileControl = FakeDisk.new()

test "the letter appears as it arrives, beside the time" {
  var player = Player.in_call(Game.new(0))
  player.wait(20)
  expect player.screen().contains("│ Dearest ▌")
  expect player.screen().contains("8 of {player.app.game.call.near.letter.size} letters  0:02.0")
}

test "the arrows or WASD aim, and Space or Enter announces" {
  var player = Player.in_call(Game.new(0))
  player.press(each("{up}{up}{up}{down}{right}{right}{left} ", "wwwsdda\r"))
  player.wait(8)
  expect player.app.game.call.far.tone == Tone { pitch: 8, width: :medium }
}

test "the screen shows what's on the wire, and the status for the player's aim" {
  var player = Player.in_call(Game.new(0), smallest_window)
  player.wait(8)
  player.press(up)
  expect player.screen().contains("» Dear »")
  expect player.screen().contains("Press Space to announce 2000 Hz narrow.")
}

test "no other key announces the aim" {
  var player = Player.in_call(Game.new(0))
  player.press("{up}{right}{down}{left}wdsa{up}pp\tnrx")
  player.wait(3 * protocol.round_trip_ticks)
  expect player.app.game.aim != tone.meeting_tone and player.app.game.call.ticks == 24
  expect player.app.game.call.near.wanted is none
    and player.app.game.call.far.tone == tone.meeting_tone
}

test "p holds the call, and nothing can be announced meanwhile" {
  var player = Player.in_call(Game.new(0))
  player.wait(10)
  player.press("p{up}")
  player.wait(10)
  expect player.screen().contains("ON HOLD") and player.app.game.call.ticks == 10
  player.press(each("p", " "))
  player.wait(10)
  expect player.app.game.call.ticks == 20 and player.app.game.call.far.tone == tone.meeting_tone
}

test "q hangs up and shows what arrived, and a second q quits" {
  var player = Player.in_call(Game.new(0))
  player.wait(20)
  player.press(each("q", "pq"))
  expect player.screen().contains("You hung up after 0:02.0")
  expect player.screen().contains("│ Dearest  ")
  player.press(" \rwasdp{up}")
  expect player.app.game.phase == :hung_up and not player.session.has_quit()
  player.press("q")
  expect player.session.has_quit()
}

test "a hang-up at any moment shows just the text that arrived, and the time" (ticks: u8) {
  var player = Player.in_call(Game.new(0), smallest_window)
  play_ticks(edit player.app.game, 4 * Int(ticks))
  call = player.app.game.call
  player.press("q")
  expect panel_words(player.screen()) == Text.from_chars(call.far.received).trim()
  expect player.screen()
    .contains("after {report.stopwatch(100ms * call.ticks)}, with {call.far.received.size} of")
}

test "r dials the same line again, and n dials the next" {
  (key, line) = each(("r", 9999), ("n", 0))
  var player = Player.in_call(Game.new(9999))
  player.wait(20)
  player.press("q{key}")
  player.wait(3)
  expect player.app.game.line == line and player.app.game.call.ticks == 3
}

test "after a redial, the ending shows the best time" {
  var player = Player.in_call(Game.new(0), smallest_window)
  play_to_end(edit player.app.game)
  best = report.stopwatch(player.app.game.call.time())
  player.press("rq")
  expect player.screen().contains("Your best on this line is {best}.")
}

test "the live panel ends with the newest letters, and is full once they overflow it" {
  size = each(smallest_window, usual_window)
  var player = Player.in_call(Game.new(each(0..3)), size)
  while player.app.game.phase is :live {
    // A row may break at a space or inside a word, so spaces aren't compared.
    shown = live_panel(player.screen())
    text = "{player.app.game.received_text()}▌".replace(" ", "")
    expect shown.join("").ends_with("▌") and text.ends_with(shown.join(""))
    expect shown.join("") == text or shown.all(row => not row.is_empty())
    play_ticks(edit player.app.game, 40)
  }
}

// The rows inside the panel of received text, without their spaces.
fn live_panel(screen: Str) -> List<Text> {
  rows = screen.lines().filter(line => line.starts_with("│"))
  rows.map(row => row.replace("│", "").replace(" ", ""))
}

test "the legend says which tones each kind of noise jams, before and during a call" {
  var player = Player.at_title(0, smallest_window)
  player.press(each("", " "))
  expect player.screen().contains("░░ jams a wide tone  ▒▒ jams medium too  ▓▓ jams them all")
}

test "the screen has the whole picture of the line, as far ahead as the window is wide" {
  (columns, rows) = each(smallest_window, (200, 50))
  var player = Player.in_call(Game.new(0), (columns, rows))
  player.wait(60)
  var frame = tui.Frame.new((columns, scope.rows))
  scope.draw(edit frame, player.app.game)
  expect player.screen().lines()[1..1 + scope.rows] == frame.text().lines()
}

test "a delivered letter is shown whole, with its time" {
  var player = Player.in_call(Game.new(each(0..3)), each(usual_window, smallest_window))
  play_to_end(edit player.app.game)
  expect panel_words(player.screen()) == Text.from_chars(player.app.game.call.near.letter)
  expect player.screen().contains("Delivered in {report.stopwatch(player.app.game.call.time())}")
}

test "the ending shows Mabel's answer" {
  var player = Player.in_call(delivered_in(39.9s), smallest_window)
  expect player.screen().contains("Mabel: \"Oh, Walter. All my lights came on at once.\"")
}

test "the instructions fit, and the clock doesn't start until Space is pressed" {
  var player = Player.at_title(7, smallest_window)
  player.wait(10)
  expect player.screen().contains("Space dial line 7") and not player.screen().contains("…")
  player.press(" ")
  player.wait(10)
  expect player.app.game.call.ticks == 10 and not player.screen().contains("…")
}

test "a window that's too small puts the call on hold" {
  var player = Player.in_call(Game.new(0))
  player.wait(10)
  player.resize(each((71, 24), (80, 21)))
  player.wait(10)
  expect player.screen().contains("at least 72 by 22")
  player.resize(usual_window)
  player.wait(10)
  expect player.screen().contains("ON HOLD") and player.app.game.call.ticks == 10
}

test "a hang-up in a window that's too small gives the time, and says how to read the text" {
  var player = Player.in_call(Game.new(0))
  player.wait(100)
  player.resize((40, 8))
  player.press("q")
  expect player.shows("You hung up after 0:10.0, with 48 of 575 letters")
  expect player.shows("at least 72 by 22")
  player.resize(usual_window)
  expect panel_words(player.screen()) == player.app.game.received_text().trim()
}

// From a window that just has room for a few sentences, to one that's well over the minimum.
type Columns = Int where 30 <= it <= 100
type Rows = Int where 8 <= it <= 30

test "an ending has the time, and either the whole text or the window size that it needs" (
  columns: Columns,
  rows: Rows,
  line: bands.LineNumber,
  ticks: u8,
  is_redial: Bool,
) {
  var player = Player.in_call(Game.new(line), (columns, rows))
  if is_redial {
    play_to_end(edit player.app.game)
    player.app.game = player.app.game.redialed()
  }

  // The longer calls are delivered before this hangs up.
  play_ticks(edit player.app.game, 10 * Int(ticks))
  player.app.game.hang_up()
  screen = player.screen()
  expect has_words(screen, report.outcome(player.app.game))
  if not has_words(screen, "at least 72 by 22") or (columns >= 72 and rows >= 22) {
    expect panel_words(screen) == player.app.game.received_text().trim()
  }
}

test "every screen can be drawn at any size, whatever is pressed" (
  columns: u8,
  rows: u8,
  choices: List<u8>,
) {
  var player = Player.at_title(0, (Int(columns), Int(rows)))
  for choice in choices.first_items(20) {
    events = player.session.active_events()
    player.session.send_event(events[choice % events.size])
    player.wait(2)
    expect player.app.game.call.near.letter.first_items(player.app.game.call.far.received.size)
      == player.app.game.call.far.received
  }
}

test "the credit runs down in view, and stands out under 30 seconds" {
  // This is the widest that the header gets.
  week = week_at(:wednesday, 9998).after_dial().after_call(2899, 500)
  var player = Player.in_call(Game.dial(week), smallest_window)
  expect player.screen().contains("0:00.0  Credit 0:30.1")
  player.wait(1)
  expect player.screen().contains("0:00.1  Credit 0:30.0")
  player.wait(1)
  player.press(each("", "p", "q"))
  expect screen_words(player.screen())
    .starts_with("Wednesday line 9999 500 of 560 letters 0:00.2 LOW CREDIT 0:29.9 ")
}

test "a week's ending has all of the night's letter, the call's time and the credit" {
  night = each(Night.all)
  var player =
    Player.in_call(Game.dial(week_with(night, night.letter_size() - 1, 1m)), smallest_window)
  play_to_end(edit player.app.game)
  expect panel_words(player.screen()) == night.text
  player.resize(each(smallest_window, (40, 8)))
  expect player.screen().contains("Delivered in 0:01.2")
    and player.screen().contains("Credit 0:53.8")
}

test "w starts a week on the title screen's line, and only n leads back to it from an ending" {
  var player = Player.at_title(9999, smallest_window)
  expect player.shows("w a week of calls")
  player.press("w")
  player.wait(10)
  expect player.shows("Monday 0 of 575 letters 0:00.0 tonight Tuesday 0 of 566 letters 0:00.0")
  expect player.shows("Credit 7:00.0 Next line 9999 No best week yet")

  player.press(" ")
  expect player.shows("Monday line 9999 0 of 575 letters 0:00.0 Credit 6:55.0")
  player.wait(30)
  player.press("qr \rwasdp{up}")
  player.wait(10)
  expect player.shows("12 of 575 letters 0:03.0 Credit 6:52.0 You hung up")
    and not player.shows("redial")
  expect panel_words(player.screen()) == "Dearest Mabe"

  player.press("n")
  expect player.shows("Monday 12 of 575 letters 0:03.0 tonight")
    and player.shows("Credit 6:52.0 Next line 0")
  player.press("q")
  expect player.session.has_quit()
}

test "the week's screen says how often the aunt will pick up, and fits" {
  (night, words) = each(
    (Night.monday, "won't pick up"),
    (:tuesday, "will pick up every 20 seconds"),
    (:wednesday, "will pick up every 15 seconds"),
    (:thursday, "will pick up every 15 seconds"),
    (:friday, "will pick up every 10 seconds"),
  )
  var player = Player.in_call(Game.dial(week_at(night)), smallest_window)
  player.press("qn")
  expect player.shows("The aunt {words} tonight.") and not player.shows("…")
}

test "a letter that took calls of 25.0 and 34.9 seconds is answered for 59.9, and Tuesday follows" {
  var player =
    Player.in_call(Game.dial(Week.new(0).after_dial().after_call(250, 335)), smallest_window)
  player.wait(1)
  player.press("{right} ")
  play_to_end(edit player.app.game)
  expect player.shows("Delivered in 0:34.9")
  expect player.shows("You still have the finest handshake in the county. Yes. ACK. Yes.")
  player.press("n")
  expect player.shows("Monday 575 of 575 letters 0:59.9 delivered")
  expect player.shows("Tuesday 0 of 566 letters 0:00.0 tonight") and player.shows("Credit 5:50.1")
}

test "a finished week gives its result and Mabel's last word, and Space sets up a new one" {
  (week, ending, verdict, best) = each(
    (
      week_with(:monday, 0, 7s),
      "You were cut off after 0:02.0",
      "YOU LOST THE WEEK",
      "No best week yet",
    ),
    (week_with(:monday, 571, 6.2s), "Delivered in 0:01.2", "YOU LOST THE WEEK", "No best week yet"),
    (
      week_with(:friday, 566, 6.2s),
      "Delivered in 0:01.2",
      "YOU WON THE WEEK, with 0:00.0",
      "Best week: 0:00.0",
    ),
  )
  var player = Player.in_call(Game.dial(week), smallest_window)
  player.wait(30)
  expect player.shows("LOW CREDIT 0:00.0 {ending}")
  player.press("n")
  expect player.shows(verdict) and player.shows("Mabel: \"") and not player.shows("…")
  player.press(" ")
  expect player.shows("Monday 0 of 575 letters 0:00.0 tonight")
  expect player.shows("Credit 7:00.0 Next line {week.next_line + 1} {best}")
}

test "a new week, a dial and each way that a call ends are saved at once" {
  (credit, columns, keys) =
    each((6.1s, 80, ""), (6.2s, 80, ""), (7s, 80, "q"), (7s, 80, "pq"), (7s, 40, "q"))
  start = week_with(:friday, 566, credit)
  save.write(start)
  var player = Player.at_title(42)
  player.press("w ")
  player.wait(10)
  expect save.read() == start.after_dial()

  player.resize((columns, 24))
  player.press(keys)
  player.wait(2)
  expect not player.app.game.is_in_progress() and save.read() == player.app.game.week()
  player.press("n ")
  expect save.read() == player.app.game.week().map(week => week.next())
}

test "when saving fails, every screen says so and still fits, until a save works" {
  night = each(Night.all)

  // This night's time gets the longest of Mabel's answers.
  save.write(week_at(night).after_dial().after_call(450, night.letter_size() - 1))
  Fs.free_bytes = 0
  var player = Player.at_title(0, smallest_window)
  player.press("w ")
  expect player.shows("q hang up NOT SAVED") and not player.shows("…")
  player.wait(12)
  expect player.shows("q quit NOT SAVED") and player.shows("Yes. ACK. Yes.\"")
  expect panel_words(player.screen()) == night.text and not player.shows("…")
  player.press("n")
  expect player.shows("Saving failed, but you can play on. {saved_at}: ") and not player.shows("…")

  Fs.free_bytes = 1_000_000
  player.press(" ")
  expect not player.shows("NOT SAVED") and save.read()?.tonight == (night.next() else :monday)
}

test "w names a save that's cut in half and leaves it alone, and a single call still works" {
  save.write(Week.new(0))
  whole = io.read(saved_at)
  Fs.files[saved_at] = copy whole[..whole.size / 2]
  var player = Player.at_title(1, smallest_window)
  player.press("w")
  expect player.shows("The save can't be read") and player.shows(saved_at) and not player.shows("…")

  player.press(" ")
  player.wait(210)
  expect player.app.game.received_text().starts_with("My own Mabel")
  expect not player.shows("Credit") and not player.shows("AUNT")
  player.press("qq")
  player.app.leave()
  expect io.read(saved_at) == whole[..whole.size / 2]
}

type Span = Int where 0 <= it <= 1500
type Exit = back_to_week | quit_at_ending | ctrl_c | kill

// A call that announces a tone at its start, and lasts this long unless it ends by itself.
data Attempt { tone: Tone, ticks: Span?, exit: Exit }
type Attempts = List<Attempt> where it.size <= 10

// The week as a player would keep it on paper, from the rules alone.
type Ledger {
  line: Int,
  night: Int = 0,
  text: Text = "",
  dials: Int = 0,
  times: List<Duration> = [0s, 0s, 0s, 0s, 0s],
}

fn Ledger.credit(self) -> Duration {
  7m - 5s * @dials - Duration.from_ms(@times.sum(time => time.ms()))
}

test "through any calls, quits and kills, the week agrees with a ledger" (
  line: bands.LineNumber,
  attempts: Attempts,
) {
  run_as_written()
  var player = Player.at_title(line, smallest_window), ledger = Ledger { line }
  player.press("w")
  for attempt in attempts {
    is_over = ledger.night == 5 or ledger.credit() <= 5s
    expect player.shows("set up a new week") == is_over
    if is_over {
      player.press(" ")
      ledger = Ledger { line: ledger.line }
    }

    player.press(" ")
    expect player.app.game.line == ledger.line and player.app.game.received_text() == ledger.text
    ledger.dials += 1
    ledger.line = if ledger.line == 9999 { 0 } else { ledger.line + 1 }

    announce_at(edit player.app.game, 0s, attempt.tone)
    var ticks = 0
    while player.app.game.phase is :live and ticks != attempt.ticks {
      player.app.tick(:caught_up)
      ticks += 1
    }

    (text, letter) = (player.app.game.received_text(), Night.all[ledger.night].text)
    expect letter.starts_with(text) and text.starts_with(ledger.text)
    is_lost = attempt.exit is :kill and player.app.game.phase is :live
    if not is_lost {
      ledger.times[ledger.night] += 100ms * ticks
      ledger.text = if text == letter { "" } else { text }
      if text == letter { ledger.night += 1 }
    }

    match attempt.exit {
      :back_to_week => player.press(if player.app.game.phase is :live { "qn" } else { "n" })
      :quit_at_ending => player.press("qq")
      :ctrl_c => player.app.leave()
      :kill => {}
    }

    if attempt.exit is not :back_to_week {
      player = Player.at_title(42, smallest_window)
      player.press("w")
    }

    expect ledger.credit() >= 0s
    expect player.shows("{report.stopwatch(ledger.credit())} Next line {ledger.line} ")
    for index, night in Night.all {
      size = night.text.size
      has = if index < ledger.night {
        size
      } else if index == ledger.night {
        ledger.text.size
      } else {
        0
      }

      expect player.shows(
        "{night.title} {has} of {size} letters {report.stopwatch(ledger.times[index])}"
      )
    }
  }
}

test "the title screen counts my own letter, shows none of it, and still fits" {
  (size, count) = each((1, "1 letter"), (2000, "2,000 letters"))
  Fs.files[saved_at] = []
  var player = Player.at_title(0, smallest_window, "é".repeat(size).char_list())
  (keys, last_words) = each(("", "the meeting pitch, ♥."), ("w", "and press w again."))
  player.press(keys)
  expect player.shows("Your own letter will be sent. It has {count}.") and not player.shows("é")
  expect player.shows(last_words) and player.shows("q quit") and not player.shows("…")
}

test "the live panel keeps my line breaks, and its cursor follows the last one" {
  var player = Player.in_call(Game.new(0, "a\nb\nc".char_list()))
  player.wait(12)
  expect live_panel(player.screen()) == ["a", "b", "▌"]
}

test "an ending shows all of my letter if it just fits, and otherwise its end and how to read it" {
  // A best time takes two rows.
  (is_redial, room) = each((false, 12), (true, 10))
  count = each(room, room + 1)
  lines = List.filled_by(count, index => "{index}".pad_end(66, 'x'))
  var player = Player.in_call(Game.new(0, lines.join("\n").char_list()), smallest_window)
  play_to_end(edit player.app.game)
  if is_redial {
    player.press("r")
    play_to_end(edit player.app.game)
  }

  if count > room {
    expect panel_words(player.screen()) == lines.last_items(room - 1).join(" ")
    expect player.shows("To read it all, enlarge the window, or press q to quit and print it.")
    player.resize((min_columns, min_rows + 1))
  }

  expect panel_words(player.screen()) == lines.join(" ") and not player.shows("To read it all")
}

table Fragment | text: Str {
  word         | "dear "
  line_break   | "\n"
  verse        | "Roses are red,\nACK\n\n"
  wide         | "愛してる💌"
  accent       | "e\u{300}"
  unbroken     | "xoxoxoxoxoxoxoxoxoxoxoxoxoxoxoxoxoxoxoxoxoxoxoxoxoxoxoxoxoxoxoxoxox"
}

// 29 of the longest fragment, and a signature, are just within 2,000 letters.
type Fragments = List<Fragment> where it.size <= 29
type Spare = Int where 0 <= it <= 10

test "the ending of any letter has its time and answer, and hides no text without saying so" (
  fragments: Fragments,
  spare: (Spare, Spare),
  ticks: u8?,
  is_redial: Bool,
) {
  letter = fragments.map(fragment => fragment.text).join("") + "W."
  var player =
    Player.in_call(Game.new(0, letter.char_list()), (min_columns + spare.0, min_rows + spare.1))
  if is_redial {
    play_to_end(edit player.app.game)
    player.app.game = player.app.game.redialed()
  }

  while player.app.game.phase is :live and player.app.game.call.ticks != ticks.map(n => Int(n)) {
    player.app.game.tick()
  }

  player.app.game.hang_up()
  game = player.app.game
  expect player.shows(report.outcome(game)) and player.shows(report.answer(game))
  expect player.shows("best on this line") == is_redial and not player.shows("…")

  shown = panel_words(player.screen()).replace(" ", "")
  arrived = game.received_text().words().list().join("")
  expect arrived.ends_with(shown) and (shown == arrived or player.shows("To read it all"))
}

test "a hang-up just after a line break hides no text without saying so" {
  count = each(10..=14)
  var player = Player.in_call(Game.new(0, "{"ACK\n".repeat(20)}W.".char_list()), smallest_window)
  while player.app.game.call.far.received.size < 4 * count { player.app.game.tick() }
  player.press("q")
  expect (player.screen().count("ACK") == count) != player.shows("To read it all")
  expect not player.shows("…")
}

test "with Caps Lock on, I can steer, pause, hang up, redial and open the week" {
  var player = Player.at_title(0)
  player.press(" WWDD ")
  player.wait(12)
  call = player.app.game.call
  expect call.near.tone == Tone { pitch: 8, width: :wide } and call.far.tone == call.near.tone
  expect player.shows("20 of 575 letters 0:01.2") and player.shows("2200 Hz wide")
  for (keys, words) in [
    ("P", "ON HOLD"),
    ("Q", "You hung up"),
    ("R", "line 0 0 of"),
    ("QN", "line 1 0 of"),
  ] {
    player.press(keys)
    expect player.shows(words)
  }

  player = Player.at_title(0)
  player.press("W")
  expect player.shows("Credit 7:00.0 Next line 0")
}

// Starts afresh and types these keys, and returns the screen a moment later, and whether it quit.
fn after_typing(size: Window, keys: Str) -> (Text, Bool) {
  io.remove(saved_at)
  var player = Player.at_title(0, size)
  player.press(keys)
  player.wait(2)
  (player.screen(), player.session.has_quit())
}

test "on every screen, every capital does just what its small letter does" {
  size = each(usual_window, (40, 8))
  way_there = each("", " ", " d", " p", " q", "w", "w ", "w p", "w q")
  for letter in "abcdefghijklmnopqrstuvwxyz".chars {
    expect after_typing(size, "{way_there}{letter.upper_ascii()}")
      == after_typing(size, "{way_there}{letter}")
  }
}

test "a last line of 66 letters just fits the smallest ending, and one of 67 needs another column" {
  (width, time) = each((66, "0:20.4"), (67, "0:21.2"))
  letter = "a\n".repeat(11) + "x".repeat(width)
  var player = Player.in_call(Game.new(0, letter.char_list()), smallest_window)
  play_to_end(edit player.app.game)
  expect player.shows("Delivered in {time}")
  if width == 67 {
    expect player.shows("The end of what Mabel received") and player.shows("To read it all")
    expect panel_words(player.screen()) == "{"a ".repeat(9)}{"x".repeat(66)} x"
    player.resize((73, 22))
  }

  expect panel_words(player.screen()) == screen_words(letter)
  expect not player.shows("The end of") and not player.shows("To read it all")
}

test "Enter dials from the title screen, and ends a hold without announcing the aim" {
  var player = Player.at_title(0)
  player.press("\r")
  player.wait(12)
  player.press("wp\r")
  player.wait(16)
  expect player.shows("12 of 575 letters 0:02.8")
  expect player.shows("Press Space to announce 2000 Hz narrow.")
}

test "Enter dials from the week's screen" {
  var player = Player.at_title(0)
  player.press("w\r")
  expect player.shows("Monday line 0 0 of 575 letters 0:00.0 Credit 6:55.0")
}

test "a dial in a window that's too small costs its fee, and is on hold from the start" {
  var player = Player.at_title(0, (71, 22))
  player.press("w ")
  player.wait(50)
  expect player.shows("at least 72 by 22")
  player.resize(smallest_window)
  expect player.shows("ON HOLD") and player.shows("0:00.0 Credit 6:55.0")
  player.press("p")
  player.wait(12)
  expect player.shows(" 4 of 575 letters 0:01.2 Credit 6:53.8")
}

import ./bands
import ./game { delivered_in }
import ./night { Night }
import ./player { Player, smallest_window, up, usual_window }
import ./playing { play_ticks, play_to_end }
import ./save_file
import ./screen_text { has_words, panel_words, screen_words }
import ./week { week_with }

with save_file

// What it shows

test "a delivered letter is shown whole, with its time" {
  var player = Player.in_call(Game.dial_single(each(0..3)), each(usual_window, smallest_window))
  play_to_end(edit player.app.game())
  expect panel_words(player.screen()) == Text.from_chars(player.app.game().call.near.letter)
  expect player.screen().contains("Delivered in {report.stopwatch(player.app.game().call.time())}")
}

test "a hang-up at any moment shows just the text that arrived, and the time" (ticks: u8) {
  var player = Player.in_call(Game.dial_single(0), smallest_window)
  play_ticks(edit player.app.game(), 4 * Int(ticks))
  call = player.app.game().call
  player.press("q")
  expect panel_words(player.screen()) == Text.from_chars(call.far.received).trim()
  expect player.screen()
    .contains("after {report.stopwatch(100ms * call.ticks)}, with {call.far.received.size} of")
}

test "the ending shows Mabel's answer" {
  var player = Player.in_call(delivered_in(39.9s), smallest_window)
  expect player.screen().contains("Mabel: \"Oh, Walter. All my lights came on at once.\"")
}

test "after a redial, the ending shows the best time" {
  var player = Player.in_call(Game.dial_single(0), smallest_window)
  play_to_end(edit player.app.game())
  best = report.stopwatch(player.app.game().call.time())
  player.press("rq")
  expect player.screen().contains("Your best on this line is {best}.")
}

test "a week's ending has all of the night's letter, the call's time and the credit" {
  night = each(Night.all)
  var player = Player.in_call(
    Game.dial_in_week(week_with(night, night.letter_size() - 1, 1m)),
    smallest_window,
  )
  play_to_end(edit player.app.game())
  expect panel_words(player.screen()) == night.text
  player.resize(each(smallest_window, (40, 8)))
  expect player.screen().contains("Delivered in 0:01.2")
    and player.screen().contains("Credit 0:53.8")
}

// Its keys

test "q hangs up and shows what arrived, and a second q quits" {
  var player = Player.in_call(Game.dial_single(0))
  player.wait(20)
  player.press(each("q", "pq"))
  expect player.screen().contains("You hung up after 0:02.0")
  expect player.screen().contains("│ Dearest  ")
  player.press(" \rwasdp{up}")
  expect player.app.game().phase == :hung_up and not player.session.has_quit()
  player.press("q")
  expect player.session.has_quit()
}

test "r dials the same line again, and n dials the next" {
  (key, line) = each(("r", 9999), ("n", 0))
  var player = Player.in_call(Game.dial_single(9999))
  player.wait(20)
  player.press("q{key}")
  player.wait(3)
  expect player.app.game().line == line and player.app.game().call.ticks == 3
}

// With a long letter

test "an ending shows all of my letter if it just fits, and otherwise its end and how to read it" {
  // A best time takes two rows.
  (is_redial, room) = each((false, 12), (true, 10))
  count = each(room, room + 1)
  lines = List.filled_by(count, index => "{index}".pad_end(66, 'x'))
  var player = Player.in_call(Game.dial_single(0, lines.join("\n").char_list()), smallest_window)
  play_to_end(edit player.app.game())
  if is_redial {
    player.press("r")
    play_to_end(edit player.app.game())
  }

  if count > room {
    expect panel_words(player.screen()) == lines.last_items(room - 1).join(" ")
    expect player.shows("To read it all, enlarge the window, or press q to quit and print it.")
    player.resize((min_columns, min_rows + 1))
  }

  expect panel_words(player.screen()) == lines.join(" ") and not player.shows("To read it all")
}

test "a last line of 66 letters just fits the smallest ending, and one of 67 needs another column" {
  (width, time) = each((66, "0:20.4"), (67, "0:21.2"))
  letter = "a\n".repeat(11) + "x".repeat(width)
  var player = Player.in_call(Game.dial_single(0, letter.char_list()), smallest_window)
  play_to_end(edit player.app.game())
  expect player.shows("Delivered in {time}")
  if width == 67 {
    expect player.shows("The end of what Mabel received") and player.shows("To read it all")
    expect panel_words(player.screen()) == "{"a ".repeat(9)}{"x".repeat(66)} x"
    player.resize((73, 22))
  }

  expect panel_words(player.screen()) == screen_words(letter)
  expect not player.shows("The end of") and not player.shows("To read it all")
}

test "a hang-up just after a line break hides no text without saying so" {
  count = each(10..=14)
  var player =
    Player.in_call(Game.dial_single(0, "{"ACK\n".repeat(20)}W.".char_list()), smallest_window)
  while player.app.game().call.far.received.size < 4 * count { player.app.game().tick() }
  player.press("q")
  expect (player.screen().count("ACK") == count) != player.shows("To read it all")
  expect not player.shows("…")
}

table Fragment | text: Str {
  word         | "dear "
  line_break   | "\n"
  verse        | "Roses are red,\nACK\n\n"
  wide         | "愛してる💌"
  accent       | "e\u{300}"
  unbroken     | "xoxoxoxoxoxoxoxoxoxoxoxoxoxoxoxoxoxoxoxoxoxoxoxoxoxoxoxoxoxoxoxoxox"
}

// 29 of the longest fragment, and a signature, are just within 2,000 letters.
type Fragments = List<Fragment> where it.size <= 29
type Spare = Int where 0 <= it <= 10

test "the ending of any letter has its time and answer, and hides no text without saying so" (
  fragments: Fragments,
  spare: (Spare, Spare),
  ticks: u8?,
  is_redial: Bool,
) {
  letter = fragments.map(fragment => fragment.text).join("") + "W."
  var player = Player.in_call(
    Game.dial_single(0, letter.char_list()),
    (min_columns + spare.0, min_rows + spare.1),
  )
  if is_redial {
    play_to_end(edit player.app.game())
    player.app.game() = player.app.game().redialed()
  }

  while player.app.game().phase is :live
      and player.app.game().call.ticks != ticks.map(n => Int(n)) {
    player.app.game().tick()
  }

  player.app.game().hang_up()
  game = player.app.game()
  expect player.shows(report.outcome(game)) and player.shows(report.answer(game))
  expect player.shows("best on this line") == is_redial and not player.shows("…")

  shown = panel_words(player.screen()).replace(" ", "")
  arrived = game.received_text().words().list().join("")
  expect arrived.ends_with(shown) and (shown == arrived or player.shows("To read it all"))
}

// In a small window

test "a hang-up in a window that's too small gives the time, and says how to read the text" {
  var player = Player.in_call(Game.dial_single(0))
  player.wait(100)
  player.resize((40, 8))
  player.press("q")
  expect player.shows("You hung up after 0:10.0, with 48 of 575 letters")
  expect player.shows("at least 72 by 22")
  player.resize(usual_window)
  expect panel_words(player.screen()) == player.app.game().received_text().trim()
}

// From a window that just has room for a few sentences, to one that's well over the minimum.
type Columns = Int where 30 <= it <= 100
type Rows = Int where 8 <= it <= 30

test "an ending has the time, and either the whole text or the window size that it needs" (
  columns: Columns,
  rows: Rows,
  line: bands.LineNumber,
  ticks: u8,
  is_redial: Bool,
) {
  var player = Player.in_call(Game.dial_single(line), (columns, rows))
  if is_redial {
    play_to_end(edit player.app.game())
    player.app.game() = player.app.game().redialed()
  }

  // The longer calls are delivered before this hangs up.
  play_ticks(edit player.app.game(), 10 * Int(ticks))
  player.app.game().hang_up()
  screen = player.screen()
  expect has_words(screen, report.outcome(player.app.game()))
  if not has_words(screen, "at least 72 by 22") or (columns >= 72 and rows >= 22) {
    expect panel_words(screen) == player.app.game().received_text().trim()
  }
}

import ./call { connected }
import ./game { Game }
import ./noise { quiet }
import ./playing { announce_at, pass_ticks, wait_until }
import ./samples { high, storm }

const letter = "Dearest Mabel, it is past midnight"

fn wire(call: Call) -> Text {
  var frame = Frame.new((38, 1))
  draw_wire(edit frame, call)
  frame.text().trim()
}

test "a piece crosses the wire, and its reply comes back" {
  var call = connected(letter)
  expect wire(call) == "you » Dear »──────────────── Mabel"
  pass_ticks(edit call, 3, quiet)
  expect wire(call) == "you ────────────────» Dear » Mabel"
  pass_ticks(edit call, 1, quiet)
  expect wire(call) == "you ───────────────« go on « Mabel"
  pass_ticks(edit call, 3, storm)
  expect wire(call) == "you « #~^*# «─────────────── Mabel"
}

test "a piece with line breaks, wide letters or accents goes from one end of the wire to the other" {
  (piece, shown, free_columns) = each(
    ("a\n\nb", "a↵↵b", 16),
    ("愛してる", "愛してる", 12),
    ("e\u{300}e\u{301}", "e\u{300}e\u{301}", 18),
  )
  var call = connected(piece)
  expect wire(call) == "you » {shown} »{"─".repeat(free_columns)} Mabel"
  pass_ticks(edit call, 3, quiet)
  expect wire(call) == "you {"─".repeat(free_columns)}» {shown} » Mabel"
}

test "the status follows a good move, which is never called a split" {
  var call = Call.new(letter.char_list())
  expect status(call, meeting_tone).text == "Screeching for Mabel on 1800 Hz..."
  pass_ticks(edit call, round_trip_ticks, quiet)
  expect status(call, high).text == "Press Space to announce 2600 Hz medium."
  call.ask_for(high)
  for _ in 0..round_trip_ticks {
    expect status(call, high).text == "Asking Mabel to move to 2600 Hz medium..."
    call.tick(quiet)
  }

  expect status(call, high).text == "Sending on 2600 Hz medium, 12 letters at a time."
}

test "the status says whether a late dodge was lost going out or coming back" {
  (clear_ticks, expected) = each(
    (3, "JAMMED! Your move isn't getting through."),
    (4, "SPLIT! Mabel is on 2600 Hz medium. She goes back to 1800 Hz in 2.4s."),
  )
  var call = connected(letter)
  call.ask_for(high)
  pass_ticks(edit call, clear_ticks, quiet)
  pass_ticks(edit call, 5 - clear_ticks, storm)
  expect status(call, high).text == expected
}

test "a jam is shown until Mabel is heard again, even while a retry is crossing unspoiled" {
  var call = connected(letter)
  pass_ticks(edit call, round_trip_ticks, storm)
  for _ in 0..round_trip_ticks {
    expect status(call, meeting_tone).text.starts_with("JAMMED! The letter")
    call.tick(quiet)
  }

  expect status(call, meeting_tone).text.starts_with("Sending")
}

test "in a long storm Mabel gives up first, and then the player does" {
  var call = connected(letter)
  call.ask_for(high)
  pass_ticks(edit call, round_trip_ticks, quiet)
  pass_ticks(edit call, 21, storm)
  expect status(call, high).text
    == "SPLIT! Mabel is on 1800 Hz narrow. You go back to 1800 Hz in 0.4s."
  pass_ticks(edit call, 4, storm)
  expect status(call, high).text == "Screeching for Mabel on 1800 Hz..."
}

test "after a late dodge, the player screeches while Mabel is still away" {
  var call = connected(letter)
  call.ask_for(high)
  pass_ticks(edit call, crossing_ticks, quiet)
  pass_ticks(edit call, 21, storm)
  expect status(call, high).text
    == "SCREECH! Mabel is on 2600 Hz medium. She goes back to 1800 Hz in 0.4s."
}

fn status_at(edit game: Game, time: Duration) -> Text {
  wait_until(edit game, time)
  status(game.call, game.aim).text
}

test "on line 0, a screech names the move that's still wanted, and not the aim" {
  var game = Game.dial_single(0)
  announce_at(edit game, 13.7s, meeting_tone.raised())
  game.aim = each(game.aim, high)
  expect status_at(edit game, 14.6s) == "Screeching for Mabel, and asking for 2000 Hz narrow..."
}

test "on line 8117, it's a split as soon as Mabel moves, since her answer will come too late" {
  var game = Game.dial_single(8117)
  announce_at(edit game, 0s, Tone { pitch: 6, width: :medium })
  announce_at(edit game, 6.7s, Tone { pitch: 7, width: :medium })
  expect status_at(edit game, 7.1s)
    == "SPLIT! Mabel is on 2000 Hz medium. She goes back to 1800 Hz in 2.5s."
  expect status_at(edit game, 7.3s)
    == "SCREECH! Mabel is on 2000 Hz medium. She goes back to 1800 Hz in 2.3s."
  wait_until(edit game, 10.7s)
  expect game.call.near.tone == meeting_tone and game.call.far.tone == meeting_tone
}

test "on line 0, a jam on the meeting tone has no countdown" {
  var game = Game.dial_single(0)
  expect status_at(edit game, 13s) == "JAMMED! The letter isn't getting through."
}

test "on line 8117, a jam on a wider tone of the meeting pitch still has one" {
  var game = Game.dial_single(8117)
  announce_at(edit game, 0s, Tone { pitch: 6, width: :medium })
  expect status_at(edit game, 6.5s)
    == "JAMMED! The letter isn't getting through. Back to 1800 Hz in 0.8s."
}

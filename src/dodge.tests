import ./game { Game }
import ./link
import ./noise { quiet }
import ./playing { announce_at, pass_ticks, wait_until }
import ./samples { crackle_on, high, low, storm }

const calm = List.filled(8, quiet)

fn Call.tones(self) -> (Tone, Tone) { (@near.tone, @far.tone) }

// Both ends are on this tone, and the countdown has just started again from 25 ticks.
fn settled_on(tone: Tone) -> Call {
  var call = Call.new(List.filled(2000, Char('x')))
  call.ask_for(tone)
  pass_ticks(edit call, 8, quiet)
  call
}

test "after a jam, a dodge needs 0.8 seconds on the countdown" {
  (ticks_left, tone) = each((8, low), (7, meeting_tone))
  var call = settled_on(high)
  pass_ticks(edit call, 25 - ticks_left, storm)
  dodge(edit call, low, calm)
  expect call.tones() == (tone, tone)
}

test "with less, the ends split if Mabel has heard something since the player did" {
  (ticks_left, tones) = each((8, (low, low)), (7, (meeting_tone, low)))
  var call = settled_on(high)
  pass_ticks(edit call, 4, quiet)
  pass_ticks(edit call, 21 - ticks_left, storm)
  dodge(edit call, low, calm)
  expect call.tones() == tones
}

test "the countdown doesn't matter on the meeting tone" {
  var call = settled_on(meeting_tone)
  pass_ticks(edit call, each(0..30), storm)
  dodge(edit call, low, calm)
  expect call.tones() == (low, low)
}

test "a reply that's crossing saves a dodge, by starting the countdown again" {
  var call = settled_on(high)
  pass_ticks(edit call, 16, storm)
  pass_ticks(edit call, 4, quiet)
  expect countdown_text(call).ends_with("in 0.5s.")
  dodge(edit call, low, calm)
  expect call.tones() == (low, low)
}

fn countdown_text(call: Call) -> Text { link.status(call, call.near.tone).text }

test "a second dodge waits for the first, and then needs the first one's tone to be clear" {
  (jammed, tone) = each((meeting_tone, low), (high, high))
  var call = settled_on(meeting_tone)
  call.ask_for(high)
  pass_ticks(edit call, each(0..8), quiet)
  dodge_again(edit call, low, calm, [crackle_on(jammed); 8])
  expect call.tones() == (tone, tone) and call.time() == 2.4s
}

test "if Mabel never heard the first, the second needs the old tone, and both waits to fit" {
  (ticks_left, tone) = each((16, low), (15, meeting_tone))
  var call = settled_on(high)
  pass_ticks(edit call, 25 - ticks_left, storm)
  call.ask_for(meeting_tone)
  call.tick(storm)
  dodge_again(edit call, low, calm, [crackle_on(meeting_tone); 8])
  expect call.tones() == (tone, tone)
}

test "if the answer to the first is lost, the second is late however clear the line is" {
  var call = settled_on(meeting_tone)
  call.ask_for(high)
  pass_ticks(edit call, 4, quiet)
  call.tick(storm)
  dodge_again(edit call, low, calm, calm)
  expect call.tones() == (meeting_tone, high)
}

test "a second dodge is dropped if the countdown takes the player off their tone while it waits" {
  (ticks_left, tones) = each((8, (low, low)), (7, (meeting_tone, high)))
  var call = settled_on(meeting_tone.raised())
  pass_ticks(edit call, 4, quiet)
  pass_ticks(edit call, 21 - ticks_left, storm)
  call.ask_for(high)
  dodge_again(edit call, low, calm, calm)
  expect call.tones() == tones and call.near.wanted is none
}

test "on the meeting tone, the countdown doesn't matter to a second dodge either" {
  var call = settled_on(meeting_tone)
  pass_ticks(edit call, each(0..30), storm)
  call.ask_for(high)
  dodge_again(edit call, low, calm, calm)
  expect call.tones() == (low, low)
}

test "on line 8117, a dodge with 0.6 seconds on the countdown is late, though the tone is clear" {
  first = Tone { pitch: 6, width: :medium }
  second = Tone { pitch: 7, width: :medium }
  var game = Game.dial_single(8117)
  announce_at(edit game, 0s, first)
  wait_until(edit game, 6.7s)
  expect game.call.tones() == (first, first)
  expect List.filled_by(8, tick => game.noise_in(tick + 1)).all(noise => not noise.jams(first))
  expect countdown_text(game.call).ends_with("Back to 1800 Hz in 0.6s.")

  announce_at(edit game, 6.7s, second)
  wait_until(edit game, 7.3s)
  expect game.call.tones() == (meeting_tone, second)
}

test "on line 0, a second dodge is late because it waits, though the next 0.8 seconds are clear" {
  first = meeting_tone.raised()
  second = first.raised()
  var game = Game.dial_single(0)
  announce_at(edit game, 55.2s, first)
  wait_until(edit game, 55.5s)
  ahead = List.filled_by(8, tick => game.noise_in(tick + 1))
  expect ahead.all(noise => not noise.jams(meeting_tone) and not noise.jams(first))

  announce_at(edit game, 55.5s, second)
  wait_until(edit game, 56.8s)
  expect game.call.tones() == (first, second)
}

test "on line 0, a take-back that's waiting outlasts the countdown on the meeting tone" {
  above = meeting_tone.raised()
  var game = Game.dial_single(0)
  announce_at(edit game, 14.3s, above)
  announce_at(edit game, 14.4s, meeting_tone)
  wait_until(edit game, 15.1s)
  expect game.call.tones() == (above, above)
  wait_until(edit game, 15.9s)
  expect game.call.tones() == (meeting_tone, meeting_tone)
}

test "on line 0, a garbled request is tried again after the countdown on the meeting tone" {
  above = meeting_tone.raised()
  var game = Game.dial_single(0)
  announce_at(edit game, 13.7s, above)
  wait_until(edit game, 14s)
  expect game.call.outbound?.is_garbled == true
  wait_until(edit game, 15.3s)
  expect game.call.tones() == (above, above)
}

test "behind a garbled request, the warning begins just when the countdown gets too short" {
  (ticks_left, is_late) = each((16, false), (15, true))
  var call = settled_on(high)
  pass_ticks(edit call, 25 - ticks_left, storm)
  call.ask_for(meeting_tone)
  call.tick(storm)
  expect is_too_late(call) == is_late and ticks_ahead(call, low) == 15
  dodge_to_marker(edit call, low, calm + calm)
  expect (call.tones() == (low, low)) == not is_late
}

test "taking back a dropped move has both modems on the meeting tone by the marker" {
  var call = settled_on(high)
  pass_ticks(edit call, 4, quiet)
  pass_ticks(edit call, 20, storm)
  call.ask_for(low)
  pass_ticks(edit call, 2, quiet)
  expect call.tones() == (meeting_tone, high) and not is_too_late(call)
  dodge_to_marker(edit call, meeting_tone, calm)
  expect call.tones() == (meeting_tone, meeting_tone)
}

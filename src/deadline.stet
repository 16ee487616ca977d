// What the marker tells the player about a move that they announce now.
// dodge_to_marker, in dodge.stet, proves that it's true.
import ./call { Call }
import ./protocol { crossing_ticks, round_trip_ticks }
import ./tone { Tone }

// How many ticks ahead the marker stands. A move to the aim needs the line to be clear that far.
pub fn ticks_ahead(call: Call, aim: Tone) -> Size {
  claim round_trip_ticks <= result <= 2 * round_trip_ticks

  if call.near.wanted == aim { round_trip_ticks } else { wait(call) + round_trip_ticks }
}

// A move to a fresh tone would miss its first round trip, even if the line stayed quiet.
pub fn is_too_late(call: Call) -> Bool {
  // The earlier request's answer leaves the ends together, with the whole countdown ahead.
  if is_request_succeeding(call) { return false }
  reaches_mabel = call.far.tone_in(wait(call) + crossing_ticks) == call.near.tone
  not (reaches_mabel and stays_for(call, wait(call) + round_trip_ticks))
}

// The ticks before a new request would go out.
fn wait(call: Call) -> Size {
  if call.near.wanted is none { 0 } else { call.near.ticks_until_turn }
}

// A request is out, and will be acknowledged if the line stays quiet.
fn is_request_succeeding(call: Call) -> Bool {
  if call.near.wanted is none { return false }
  request = call.outbound else return call.is_reply_coming()
  not request.is_garbled
    and call.far.tone_in(crossing_ticks - request.ticks_crossed) == request.tone
    and stays_for(call, wait(call))
}

// The countdown leaves the player on their tone for this long, or a reply will start it again.
fn stays_for(call: Call, ticks: Int) -> Bool {
  call.near.tone_in(ticks) == call.near.tone or call.is_reply_coming()
}

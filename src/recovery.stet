// The proof that the modems are never lost for good. Like dodge, the game doesn't call it.
import ./call { Call, is_fresh }
import ./noise { quiet }
import ./protocol { Silence, crossing_ticks, round_trip_ticks, silence_ticks }
import ./tone { Tone, meeting_tone }

const recovery_ticks = 64

// Plays on a quiet line, with no new move, until the ends are together and the letter goes on.
pub fn recover(edit call: Call) {
  claim terminates
  claim call.ticks <= old call.ticks + recovery_ticks
  claim has_recovered(call, old call.far.received.size)

  start = call.ticks
  arrived = call.far.received.size
  wait_for_turn(edit call)
  while not has_recovered(call, arrived) {
    invariant has_recovered(call, arrived)
      or call.ticks + round_trip_ticks * round_trips_left(call) <= start + recovery_ticks
    decreases start + recovery_ticks - call.ticks

    pass_round_trip(edit call)
  }
}

fn has_recovered(call: Call, arrived: Size) -> Bool {
  call.near.tone == call.far.tone
    and not call.near.is_searching()
    and (call.far.received.size > arrived or call.is_delivered())
}

// The near modem has just sent the message that suits its state.
spec fn is_new_turn(call: Call) -> Bool {
  is_fresh(call.outbound, call.near.tone)
    and call.inbound is none
    and call.near.asked == call.near.wanted
    and if call.outbound is some(signal) and signal.content is :text(start, letters) {
      letters.size > 0 or start == call.near.letter.size
    }
}

spec fn round_trips_to_meeting(tone: Tone, silence: Silence) -> Int {
  if tone == meeting_tone { 0 } else { (silence_ticks - silence).ceil_div(round_trip_ticks) }
}

// At most how many more round trips it takes, from a new turn.
spec fn round_trips_left(call: Call) -> Int {
  near = call.near
  if near.tone != call.far.tone {
    3 + max(
      round_trips_to_meeting(near.tone, near.silence),
      round_trips_to_meeting(call.far.tone, call.far.silence),
    )
  } else if near.tone != meeting_tone and near.silence + round_trip_ticks > silence_ticks {
    7
  } else if near.asked is not none {
    3
  } else if call.outbound is some(signal)
      and signal.content is :text(start, _)
      and start == call.far.received.size {
    1
  } else {
    2
  }
}

fn wait_for_turn(edit call: Call) {
  claim terminates
  claim is_new_turn(call) and call.ticks <= old call.ticks + round_trip_ticks
  claim call.far.received.size >= old call.far.received.size

  spec end = call.ticks + call.near.ticks_until_turn
  while call.near.ticks_until_turn > 1 {
    invariant call.ticks + call.near.ticks_until_turn == end
    decreases call.near.ticks_until_turn

    call.tick(quiet)
  }

  call.tick(quiet)
}

fn pass_round_trip(edit call: Call) {
  proved require is_new_turn(call)
  claim is_new_turn(call) and call.ticks == old call.ticks + round_trip_ticks
  claim call.far.received.size >= old call.far.received.size
  claim has_recovered(call, old call.far.received.size)
    or round_trips_left(call) < round_trips_left(old call)

  for _ in 0..round_trip_ticks { call.tick(quiet) }
}

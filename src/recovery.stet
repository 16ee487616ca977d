// The proof that the modems are never lost for good. Like dodge, the game doesn't call it.
import ./call { Call, is_fresh }
import ./near { Near }
import ./noise { Spectrum, quiet }
import ./protocol { Silence, crossing_ticks, round_trip_ticks, silence_ticks }
import ./tone { Tone, meeting_tone }

const recovery_ticks = 64

// The noise on each tick. It repeats, but never within one recovery.
pub type Weather = [Spectrum; recovery_ticks]

// Passes a tick with any noise at all, so long as it leaves the player's present tone alone.
fn pass_clear_tick(edit call: Call, weather: Weather) {
  noise = weather[call.ticks % recovery_ticks]
  call.tick(if noise.jams(call.near.tone) { quiet } else { noise })
}

// Plays on, with no new move, until the ends are together and the letter goes on.
pub fn recover(edit call: Call, weather: Weather) {
  claim terminates
  claim call.ticks <= old call.ticks + recovery_ticks
  claim has_recovered(call, old call.far.received.size)

  start = call.ticks
  arrived = call.far.received.size
  wait_for_turn(edit call, weather)
  while not has_recovered(call, arrived) {
    invariant has_recovered(call, arrived)
      or call.ticks + round_trip_ticks * round_trips_left(call) <= start + recovery_ticks
    decreases start + recovery_ticks - call.ticks

    pass_round_trip(edit call, weather)
  }
}

fn has_recovered(call: Call, arrived: Size) -> Bool {
  call.near.tone == call.far.tone
    and not call.near.is_searching()
    and (call.far.received.size > arrived or call.is_delivered())
}

// The near modem has just sent the message that suits its state.
spec fn is_new_turn(call: Call) -> Bool {
  is_fresh(call.outbound, call.near.tone)
    and call.inbound is none
    and call.near.asked == call.near.wanted
    and if call.outbound is some(signal) and signal.content is :text(start, letters) {
      letters.size > 0 or start == call.near.letter.size
    }
}

spec fn round_trips_to_meeting(tone: Tone, silence: Silence) -> Int {
  if tone == meeting_tone { 0 } else { (silence_ticks - silence).ceil_div(round_trip_ticks) }
}

// At most how many more round trips it takes, from a new turn.
spec fn round_trips_left(call: Call) -> Int {
  near = call.near
  if near.tone != call.far.tone {
    3 + max(
      round_trips_to_meeting(near.tone, near.silence),
      round_trips_to_meeting(call.far.tone, call.far.silence),
    )
  } else if is_expiring(near) {
    7
  } else if near.asked is not none {
    3
  } else if call.outbound is some(signal)
      and signal.content is :text(start, _)
      and start == call.far.received.size {
    1
  } else {
    2
  }
}

fn wait_for_turn(edit call: Call, weather: Weather) {
  claim terminates
  claim is_new_turn(call) and call.ticks <= old call.ticks + round_trip_ticks
  claim call.far.received.size >= old call.far.received.size

  spec end = call.ticks + call.near.ticks_until_turn
  while call.near.ticks_until_turn > 1 {
    invariant call.ticks + call.near.ticks_until_turn == end
    decreases call.near.ticks_until_turn

    pass_clear_tick(edit call, weather)
  }

  pass_clear_tick(edit call, weather)
}

fn pass_round_trip(edit call: Call, weather: Weather) {
  proved require is_new_turn(call)
  claim is_new_turn(call) and call.ticks == old call.ticks + round_trip_ticks
  claim call.far.received.size >= old call.far.received.size
  claim has_recovered(call, old call.far.received.size)
    or round_trips_left(call) < round_trips_left(old call)

  spec start = old call
  for step in 0..round_trip_ticks - 1 {
    invariant is_partway(start, call, step)
    invariant call.ticks == start.ticks + step

    pass_clear_tick(edit call, weather)
  }

  pass_clear_tick(edit call, weather)
}

// A modem's tone and silence, before and after it hears nothing for this many ticks.
spec fn has_waited(before: (Tone, Silence), after: (Tone, Silence), ticks: Int) -> Bool {
  after.1 == min(before.1 + ticks, silence_ticks)
    and after.0 == if after.1 == silence_ticks { meeting_tone } else { before.0 }
}

// The call is this many ticks into the round trip that began at `start`.
spec fn is_partway(start: Call, call: Call, ticks: Int) -> Bool {
  tone = start.near.tone
  sent = start.outbound else return false
  is_intact = call.near.tone == tone
  is_unheard = call.inbound is none
    and call.far.received == start.far.received
    and has_waited((start.far.tone, start.far.silence), (call.far.tone, call.far.silence), ticks)

  call.near.ticks_until_turn == round_trip_ticks - ticks
    and call.near.letter == start.near.letter
    and call.near.asked == start.near.asked
    and (call.near.wanted == start.near.wanted or call.near.wanted is none)
    and has_waited((tone, start.near.silence), (call.near.tone, call.near.silence), ticks)
    and call.far.received.size >= start.far.received.size
    and if ticks < crossing_ticks {
      is_unheard
        and call.outbound is some(signal)
        and signal.content == sent.content
        and signal.tone == tone
        and not (is_intact and signal.is_garbled)
    } else if call.inbound is some(reply) {
      call.outbound is none
        and (start.far.tone == tone or tone == meeting_tone)
        and reply.tone == tone
        and not (is_intact and reply.is_garbled)
        and if sent.content is :request(asked) {
          reply.content == :moving(asked)
        } else {
          reply.content == :received(call.far.received.size) and call.far.tone == tone
        }
        and if sent.content is :text(from, letters) {
          call.far.received.size >= from + letters.size
        }
    } else {
      call.outbound is none and is_unheard and (start.far.tone != tone or is_expiring(start.near))
    }
}

// The countdown will take this modem off its tone before an answer can come.
spec fn is_expiring(near: Near) -> Bool {
  near.tone != meeting_tone and near.silence + round_trip_ticks > silence_ticks
}

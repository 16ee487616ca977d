// What it means for a dodge to be in time, and the proof that it then works. The game doesn't call
// these functions. Each plays on from any call, with any noise, so that its claims can say how that
// ends. `ahead` is the noise on each of the coming ticks.
import ./call { Call, acknowledged, is_fresh, requested }
import ./noise { Spectrum }
import ./protocol { Silence, crossing_ticks, round_trip_ticks, silence_ticks }
import ./tone { Tone, meeting_tone }

// The ticks until a modem goes back to the meeting tone, as the status line shows them.
spec fn countdown(silence: Silence) -> Int { silence_ticks - silence }

spec fn is_clear(tone: Tone, ahead: [Spectrum], ticks: Int) -> Bool {
  ticks <= ahead.size and every tick in 0..ticks { not ahead[tick].jams(tone) }
}

// The request that's out is in time if these hold for what's left of its round trip.
spec fn is_in_time(call: Call, ahead: [Spectrum]) -> Bool {
  is_clear(call.near.tone, ahead, call.near.ticks_until_turn)
    and reaches_mabel(call)
    and outlasts_countdown(call)
}

// Nothing has been lost so far, and Mabel is on the player's tone when the request reaches her.
spec fn reaches_mabel(call: Call) -> Bool {
  tone = call.near.tone
  request = call.outbound
    else return call.inbound is some(answer) and not answer.is_garbled and answer.tone == tone

  is_coming_back = countdown(call.far.silence) < crossing_ticks - request.ticks_crossed
  not request.is_garbled
    and request.tone == tone
    and (call.far.tone == tone or (tone == meeting_tone and is_coming_back))
}

// The player is still on this tone when the answer is due. The countdown can't take them off the
// meeting tone, and a reply that's already crossing may start it again.
spec fn outlasts_countdown(call: Call) -> Bool {
  ticks = countdown(call.near.silence)
  is_restarted = call.inbound is some(reply)
    and not reply.is_garbled
    and reply.tone == call.near.tone
    and ticks >= crossing_ticks - reply.ticks_crossed
  ticks >= call.near.ticks_until_turn or call.near.tone == meeting_tone or is_restarted
}

// Both modems are on this tone, and the player has just heard from Mabel.
spec fn has_moved(call: Call, tone: Tone) -> Bool {
  call.near.tone == tone and call.far.tone == tone and call.near.silence == 0
}

// Announces a move when no other is wanted, and plays one round trip.
pub fn dodge(edit call: Call, target: Tone, ahead: [Spectrum]) {
  require call.near.wanted is none and target != call.near.tone
  require ahead.size >= round_trip_ticks
  claim call.ticks == old call.ticks + round_trip_ticks

  // It's enough that the ends are together, and that the clear line and the countdown both last.
  claim if old call.far.tone == old call.near.tone
      and is_clear(old call.near.tone, ahead, round_trip_ticks)
      and countdown(old call.near.silence) >= round_trip_ticks {
    has_moved(call, target)
  }

  call.ask_for(target)
  finish_round_trip(edit call, ahead)
}

// Plays to the end of the round trip that's under way.
pub fn finish_round_trip(edit call: Call, ahead: [Spectrum]) {
  require ahead.size >= call.near.ticks_until_turn
  claim call.ticks == old call.ticks + old call.near.ticks_until_turn

  // A request is acknowledged if it's in time, and only then.
  claim if old call.near.asked is some(tone) {
    has_moved(call, tone) == is_in_time(old call, ahead)
  }

  left = call.near.ticks_until_turn
  proof clear_by_ticks(call.near.tone, ahead, left)
  pass_tick(edit call, ahead[0])
  if left > 1 { finish_round_trip(edit call, ahead[1..]) }
}

proof fn clear_by_ticks(tone: Tone, ahead: [Spectrum], ticks: Int) {
  require 1 <= ticks <= ahead.size
  claim is_clear(tone, ahead, ticks)
    == (not ahead[0].jams(tone) and is_clear(tone, ahead[1..], ticks - 1))
}

// Only noise can stop the request that's out.
spec fn is_on_course(call: Call) -> Bool { reaches_mabel(call) and outlasts_countdown(call) }

// One tick of `finish_round_trip`.
fn pass_tick(edit call: Call, noise: Spectrum) {
  spec is_last = old call.near.ticks_until_turn == 1
  spec survives = is_on_course(old call) and not noise.jams(old call.near.tone)
  claim call.ticks == old call.ticks + 1
  claim if not is_last {
    call.near.ticks_until_turn == old call.near.ticks_until_turn - 1
      and call.near.asked == old call.near.asked
  }

  claim if old call.near.asked is some(tone) {
    if is_last {
      has_moved(call, tone) == survives
    } else {
      is_on_course(call) == survives and if survives { call.near.tone == old call.near.tone }
    }
  }

  call.tick(noise)
}

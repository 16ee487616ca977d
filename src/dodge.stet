// What it means for a dodge to be in time, and the proof that it then works. The game doesn't call
// these functions. Each plays on from any call, with any noise, so that its claims can say how that
// ends. `ahead` is the noise on each of the coming ticks.
import ./call { Call, acknowledged, is_fresh, requested }
import ./deadline { is_too_late, ticks_ahead }
import ./near { Near }
import ./noise { Spectrum }
import ./protocol { Silence, crossing_ticks, round_trip_ticks, silence_ticks }
import ./tone { Tone, meeting_tone }

// The ticks until a modem goes back to the meeting tone, as the status line shows them.
spec fn countdown(silence: Silence) -> Int { silence_ticks - silence }

spec fn is_clear(tone: Tone, ahead: [Spectrum], ticks: Int) -> Bool {
  ticks <= ahead.size and every tick in 0..ticks { not ahead[tick].jams(tone) }
}

// The request that's out is in time if these hold for what's left of its round trip.
spec fn is_in_time(call: Call, ahead: [Spectrum]) -> Bool {
  is_clear(call.near.tone, ahead, call.near.ticks_until_turn)
    and reaches_mabel(call)
    and outlasts_countdown(call)
}

// Nothing has been lost so far, and Mabel is on the player's tone when the request reaches her.
spec fn reaches_mabel(call: Call) -> Bool {
  tone = call.near.tone
  request = call.outbound
    else return call.inbound is some(answer) and not answer.is_garbled and answer.tone == tone

  is_coming_back = countdown(call.far.silence) < crossing_ticks - request.ticks_crossed
  not request.is_garbled
    and request.tone == tone
    and (call.far.tone == tone or (tone == meeting_tone and is_coming_back))
}

// The player is still on this tone when the answer is due. The countdown can't take them off the
// meeting tone, and a reply that's already crossing may start it again.
spec fn outlasts_countdown(call: Call) -> Bool {
  ticks = countdown(call.near.silence)
  is_restarted = call.inbound is some(reply)
    and not reply.is_garbled
    and reply.tone == call.near.tone
    and ticks >= crossing_ticks - reply.ticks_crossed
  ticks >= call.near.ticks_until_turn or call.near.tone == meeting_tone or is_restarted
}

// The ends are together, and the last message was garbled on its way out, or has been lost.
spec fn is_unheard(call: Call) -> Bool {
  call.far.tone == call.near.tone
    and acknowledged(call.inbound) is none
    and if call.outbound is some(signal) { signal.is_garbled }
}

// Both modems are on this tone, and the player has just heard from Mabel.
spec fn has_moved(call: Call, tone: Tone) -> Bool {
  call.near.tone == tone and call.far.tone == tone and call.near.silence == 0
}

// Announces a move when no other is wanted, and plays one round trip.
pub fn dodge(edit call: Call, target: Tone, ahead: [Spectrum]) {
  require call.near.wanted is none and target != call.near.tone
  require ahead.size >= round_trip_ticks
  claim call.ticks == old call.ticks + round_trip_ticks

  // It's enough that the ends are together, and that the clear line and the countdown both last.
  claim if old call.far.tone == old call.near.tone
      and is_clear(old call.near.tone, ahead, round_trip_ticks)
      and countdown(old call.near.silence) >= round_trip_ticks {
    has_moved(call, target)
  }

  call.ask_for(target)
  _ = finish_round_trip(edit call, ahead)
}

// Announces a move while an earlier request is out. It plays the rest of that round trip, with the
// noise in `ahead`, and then the new request's, with the noise in `later`.
pub fn dodge_again(edit call: Call, target: Tone, ahead: [Spectrum], later: [Spectrum]) {
  require call.near.wanted is not none
  require ahead.size >= call.near.ticks_until_turn and later.size >= round_trip_ticks
  spec wait = old call.near.ticks_until_turn
  claim call.ticks <= old call.ticks + wait + round_trip_ticks

  // If the earlier request is in time, it's the tone which it asked for that has to stay clear.
  claim if is_in_time(old call, ahead)
      and countdown(old call.near.silence) >= wait
      and old call.near.asked is some(first)
      and is_clear(first, later, round_trip_ticks) {
    call.near.tone == target and call.far.tone == target
  }

  // If Mabel never hears it, the new one goes out on this tone, and the countdown has to last.
  claim if is_unheard(old call)
      and countdown(old call.near.silence) >= wait + round_trip_ticks
      and is_clear(old call.near.tone, later, round_trip_ticks) {
    has_moved(call, target)
  }

  call.ask_for(target)
  _ = finish_round_trip(edit call, ahead)
  if call.near.wanted is not none { _ = finish_round_trip(edit call, later) }
}

// Plays to the end of the round trip that's under way, and returns whether the player's countdown
// ran out meanwhile.
pub fn finish_round_trip(edit call: Call, ahead: [Spectrum]) -> Bool {
  require ahead.size >= call.near.ticks_until_turn
  spec wait = old call.near.ticks_until_turn
  claim call.ticks == old call.ticks + wait

  // A request is acknowledged if it's in time, and only then.
  claim if old call.near.asked is some(tone) {
    has_moved(call, tone) == is_in_time(old call, ahead)
  }

  // A move that's waiting for its turn is kept unless the countdown runs out, and then goes out.
  claim if old call.near.wanted != old call.near.asked and not result {
    call.near.wanted == old call.near.wanted
  }

  claim if call.near.wanted is some(tone) {
    old call.near.wanted == tone
      and requested(call.outbound) == tone
      and is_fresh(call.outbound, call.near.tone)
  }

  claim if result { 1 <= countdown(old call.near.silence) <= wait }
  claim if result and is_in_time(old call, ahead) { countdown(old call.near.silence) < wait }

  // A request that Mabel never hears moves nobody, and the move is still wanted.
  claim if is_unheard(old call) and countdown(old call.near.silence) > wait + crossing_ticks {
    call.near.tone == old call.near.tone
      and call.far.tone == old call.far.tone
      and call.near.wanted == old call.near.wanted
      and call.near.silence <= old call.near.silence + wait
  }

  left = call.near.ticks_until_turn
  proof clear_by_ticks(call.near.tone, ahead, left)
  runs_out_now = pass_tick(edit call, ahead[0])
  runs_out_later = left > 1 and finish_round_trip(edit call, ahead[1..])
  runs_out_now or runs_out_later
}

proof fn clear_by_ticks(tone: Tone, ahead: [Spectrum], ticks: Int) {
  require 1 <= ticks <= ahead.size
  claim is_clear(tone, ahead, ticks)
    == (not ahead[0].jams(tone) and is_clear(tone, ahead[1..], ticks - 1))
}

// Only noise can stop the request that's out.
spec fn is_on_course(call: Call) -> Bool { reaches_mabel(call) and outlasts_countdown(call) }

// One tick of `finish_round_trip`.
fn pass_tick(edit call: Call, noise: Spectrum) -> Bool {
  spec is_last = old call.near.ticks_until_turn == 1
  spec survives = is_on_course(old call) and not noise.jams(old call.near.tone)
  claim call.ticks == old call.ticks + 1
  claim if not is_last {
    call.near.ticks_until_turn == old call.near.ticks_until_turn - 1
      and call.near.asked == old call.near.asked
  }

  claim if old call.near.asked is some(tone) {
    if is_last {
      has_moved(call, tone) == survives
    } else {
      is_on_course(call) == survives and if survives { call.near.tone == old call.near.tone }
    }
  }

  was_searching = call.near.is_searching()
  call.tick(noise)
  call.near.is_searching() and not was_searching
}

// Staying put counts as a move, if it takes back a request for another tone.
fn is_new_move(near: Near, target: Tone) -> Bool {
  if near.wanted is some(wanted) { return target != wanted }
  target != near.tone or target != (near.asked else target)
}

// Announces a new move, and plays as far as the marker stood for it.
pub fn dodge_to_marker(edit call: Call, target: Tone, ahead: [Spectrum]) {
  require is_new_move(call.near, target)
  require ahead.size >= ticks_ahead(call, target)
  spec start = old call
  spec marker = ticks_ahead(start, target)
  spec is_promised = not is_too_late(start)
    and is_clear(start.near.tone, ahead, marker)
    and if start.near.wanted is not none and start.near.asked is some(first) {
      is_clear(first, ahead, marker)
    }

  spec is_warned = is_too_late(start) and target != start.near.tone and target != meeting_tone
  claim call.ticks == start.ticks + marker

  // With no warning, and no noise up to the marker on the player's tone or the one that's being
  // asked for, both modems are there by then.
  claim if is_promised { call.near.tone == target and call.far.tone == target }

  // A warning is never a false alarm, whatever the noise.
  claim if is_warned { call.near.tone != target }

  ticks = ticks_ahead(call, target)
  call.ask_for(target)
  for tick in 0..ticks {
    invariant if is_promised { will_arrive(call, target, ticks - tick) }
    invariant if is_promised and call.near.wanted is not none {
      if ticks - tick > round_trip_ticks {
        call.near.tone == start.near.tone and call.near.asked == start.near.asked
      } else {
        call.near.tone == start.near.tone
          or (start.near.wanted is not none and start.near.asked == call.near.tone)
      }
    }

    invariant if is_warned { will_miss(call, target, ticks - tick) }

    approach_marker(edit call, ahead[tick], target, ticks - tick)
  }
}

// Only noise can keep both modems from being on `target` after `left` more ticks.
spec fn will_arrive(call: Call, target: Tone, left: Int) -> Bool {
  near = call.near
  if near.wanted is none {
    near.tone == target
      and call.far.tone == target
      and near.asked is none
      and near.silence + crossing_ticks + left < silence_ticks
  } else if left > round_trip_ticks {
    near.wanted == target
      and left == near.ticks_until_turn + round_trip_ticks
      and not is_too_late(call)
  } else {
    near.wanted == target
      and near.asked == target
      and left == near.ticks_until_turn
      and is_on_course(call)
  }
}

// Nothing can get the player to `target` in the next `left` ticks.
spec fn will_miss(call: Call, target: Tone, left: Int) -> Bool {
  near = call.near
  near.tone != target
    and target != meeting_tone
    and if near.wanted is not none and left > 0 {
      if left > round_trip_ticks {
        left == near.ticks_until_turn + round_trip_ticks and is_too_late(call)
      } else {
        left == near.ticks_until_turn and not is_on_course(call)
      }
    }
}

// One tick of `dodge_to_marker`.
fn approach_marker(edit call: Call, noise: Spectrum, target: Tone, left: Int) {
  require left > 0
  claim call.ticks == old call.ticks + 1
  claim if will_miss(old call, target, left) { will_miss(call, target, left - 1) }
  claim if will_arrive(old call, target, left)
      and (old call.near.wanted is none or not noise.jams(old call.near.tone)) {
    will_arrive(call, target, left - 1)
  }

  call.tick(noise)
}

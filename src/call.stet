// A call: the two modems, and the line between them.
import ./far { Far }
import ./near { Near }
import ./noise { Spectrum }
import ./protocol { Message, Reply, crossing_ticks, round_trip_ticks, silence_ticks, tick_length }
import ./tone { Tone, meeting_tone }

// Something on its way across the line. Noise on any tick of the crossing garbles it.
pub data Signal<T> { content: T, tone: Tone, ticks_crossed: Size = 0, is_garbled: Bool = false }

// The signal ends its crossing on this tick, unspoiled and on the tone that the listener is on.
spec fn gets_through<T>(signal: Signal<T>, noise: Spectrum, listener: Tone) -> Bool {
  signal.ticks_crossed + 1 >= crossing_ticks
    and not signal.is_garbled
    and not noise.jams(signal.tone)
    and signal.tone == listener
}

// The signal has spent one more tick on the line. It says the same thing on the same tone, and it's
// garbled just if it already was, or this noise jams it.
spec fn is_carried<T: Equal>(signal: Signal<T>, noise: Spectrum, line: Signal<T>?) -> Bool {
  line is some(after)
    and after.content == signal.content
    and after.tone == signal.tone
    and after.ticks_crossed == signal.ticks_crossed + 1
    and after.is_garbled == (signal.is_garbled or noise.jams(signal.tone))
}

// A signal has just set out on this tone, with its whole crossing ahead of it.
pub spec fn is_fresh<T>(line: Signal<T>?, tone: Tone) -> Bool {
  line is some(signal)
    and signal.tone == tone
    and signal.ticks_crossed == 0
    and not signal.is_garbled
}

// The tone that's being asked for, if this is a request.
pub spec fn requested(line: Signal<Message>?) -> Tone? {
  if line is some(signal) and signal.content is :request(tone) { tone } else { none }
}

// The tone that's being agreed to, if this is an acknowledgement.
pub spec fn acknowledged(line: Signal<Reply>?) -> Tone? {
  if line is some(signal) and signal.content is :moving(tone) { tone } else { none }
}

// Moves a signal along by one tick, and returns its content if a modem on `listener` hears it now.
fn cross<T: Copy>(edit line: Signal<T>?, noise: Spectrum, listener: Tone) -> T? {
  var signal = try line.take()
  signal.ticks_crossed += 1
  if noise.jams(signal.tone) { signal.is_garbled = true }
  if signal.ticks_crossed < crossing_ticks {
    line = signal
    return none
  }

  if signal.is_garbled or signal.tone != listener { none } else { signal.content }
}

pub type Call {
  pub readonly near: Near,
  pub readonly far: Far,
  pub readonly outbound: Signal<Message>? = none,
  pub readonly inbound: Signal<Reply>? = none,
  pub readonly ticks: Size = 0,
  // Every move that the player has announced, and every request that the far modem has heard.
  pub readonly announced: ProofOnly<List<Tone>> = proof_only([]),
  heard: ProofOnly<List<Tone>> = proof_only([]),
}
  // What has arrived is an exact beginning of the letter.
  claim is_piece_of(@near.letter, 0, @far.received)

  // A piece on the line is a true one, and leaves no gap after what has arrived.
  claim if @outbound is some(signal) and signal.content is :text(start, letters) {
    is_piece_of(@near.letter, start, letters) and start <= @far.received.size
  }

  // The near modem never believes that more has arrived than really has.
  claim @near.confirmed <= @far.received.size
  claim if @inbound is some(signal) and signal.content is :received(count) {
    count <= @far.received.size
  }

  // Every request is one that the player announced.
  claim if @near.wanted is some(tone) { @announced.last() == tone }
  claim if requested(@outbound) is some(tone) { @announced.has(tone) }
  claim every tone in @heard { @announced.has(tone) }

  // An acknowledgement answers the last request that the far modem heard, and it has moved there.
  claim if acknowledged(@inbound) is some(tone) { @heard.last() == tone and @far.tone == tone }

  // So neither modem is ever on a tone that the player didn't choose, or that she wasn't told of.
  claim @far.tone == meeting_tone or @heard.last() == @far.tone
  claim @near.tone == meeting_tone or @heard.has(@near.tone)

  // The modems keep time, so neither is due to speak while its last signal is still crossing.
  claim 1 <= @near.ticks_until_turn <= round_trip_ticks
  claim if @outbound is some(signal) {
    signal.ticks_crossed < crossing_ticks
      and signal.ticks_crossed + @near.ticks_until_turn == round_trip_ticks
  }
  claim if @inbound is some(reply) {
    reply.ticks_crossed < crossing_ticks
      and reply.ticks_crossed == @far.silence
      and if @outbound is some(signal) {
        signal.ticks_crossed <= reply.ticks_crossed
      } else {
        reply.ticks_crossed + @near.ticks_until_turn == crossing_ticks
      }
  }
  claim @outbound is not none or @near.ticks_until_turn <= crossing_ticks

  // She heard the message before the near modem heard her reply, so she gives up no more than a
  // crossing earlier.
  claim @far.silence <= @near.silence + crossing_ticks

  // A signal is on the near modem's tone, unless that has fallen back since it set out.
  claim if @outbound is some(signal) and signal.tone != @near.tone {
    @near.is_searching() and @near.wanted is none and @inbound?.tone != @near.tone
  }
  claim if @inbound is some(reply) and reply.tone != @near.tone { @near.is_searching() }

  // The near modem knows which request is out, and has one out whenever it wants to move.
  claim if @outbound is not none {
    requested(@outbound) == @near.asked
  } else {
    @inbound is none or acknowledged(@inbound) == @near.asked
  }
  claim if @near.wanted is not none { @near.asked is not none }

  // A request is only dropped when the near modem leaves the tone that it went out on. So the only
  // acknowledgement that it can hear is for the request that it's waiting on.
  claim if @near.wanted is none and @near.asked is not none {
    @near.is_searching() and @outbound?.tone != @near.tone and @inbound?.tone != @near.tone
  }
  claim if @outbound is not none and @inbound is some(reply) and reply.content is :moving(_) {
    @near.wanted is not none and reply.tone != @near.tone
  }

spec fn is_piece_of(letter: [Char], start: Size, piece: [Char]) -> Bool {
  start + piece.size <= letter.size and every i in 0..piece.size { piece[i] == letter[start + i] }
}

// The near modem is still asking for this tone. Or else it's there, and no request or
// acknowledgement that's crossing could take either modem anywhere else.
spec fn is_bound_for(call: Call, tone: Tone) -> Bool {
  if call.near.wanted is some(wanted) {
    wanted == tone
  } else {
    call.near.tone == tone
      and (requested(call.outbound) else tone) == tone
      and (acknowledged(call.inbound) else tone) == tone
  }
}

// `kept` is how much of the letter the far modem has from earlier calls.
pub fn Call.new(take letter: List<Char>, kept: Size = 0) -> Call {
  require kept <= letter.size
  claim result.near.letter == old letter and result.far.received == (old letter)[..kept]
  claim result.announced.is_empty()
  claim result.near.confirmed == kept and result.ticks == 0

  far = Far.new(copy letter[..kept])
  var near = Near.new(letter, kept), outbound: Signal<Message>? = none
  transmit(edit near, edit outbound)
  Call { near, far, outbound }
}

pub fn Call.is_delivered(self) -> Bool {
  claim result == (@far.received == @near.letter)

  @far.received.size == @near.letter.size
}

pub fn Call.time(self) -> Duration { tick_length * @ticks }

// A reply is crossing, unspoiled so far, and the player will be on its tone when it's due.
pub fn Call.is_reply_coming(self) -> Bool {
  reply = @inbound else return false
  not reply.is_garbled and @near.tone_in(crossing_ticks - reply.ticks_crossed) == reply.tone
}

// Announces a move. The request talks over any piece of the letter that's still crossing.
pub fn Call.ask_for(edit self, tone: Tone) {
  claim @announced == old @announced + [tone] and @heard == old @heard

  // An announcement is never ignored, whatever was announced before it.
  claim is_bound_for(self, tone)

  // Asking moves neither modem by itself.
  claim @far == old @far and @near.tone == old @near.tone
  claim @near.letter == old @near.letter and @near.silence == old @near.silence
  claim @inbound == old @inbound and @ticks == old @ticks

  // The request goes out at once, unless an earlier move is still wanted or there's nothing to ask.
  claim if old @near.wanted is not none {
    @near.wanted == tone
      and @outbound == old @outbound
      and @near.ticks_until_turn == old @near.ticks_until_turn
  } else if tone != @near.tone or (old @near.asked is some(dropped) and dropped != tone) {
    @near.wanted == tone and is_fresh(@outbound, @near.tone) and requested(@outbound) == tone
  } else {
    @near == old @near and @outbound == old @outbound
  }

  @announced = proof_only(@announced + [tone])
  @near.ask_for(tone)
  transmit(edit @near, edit @outbound)
}

// Passes one tick with this noise on the line.
pub fn Call.tick(edit self, noise: Spectrum) {
  claim @ticks == old @ticks + 1 and @near.letter == old @near.letter

  // Nothing that has arrived is taken back. A piece that gets through is kept, and nothing else is.
  claim @far.received.size >= old @far.received.size
  claim if old @outbound is some(signal)
      and gets_through(signal, noise, old @far.tone)
      and signal.content is :text(start, letters) {
    @far.received.size == max(old @far.received.size, start + letters.size)
  } else {
    @far.received == old @far.received
  }

  // The far modem moves when a request gets through or the silence runs out, and only then.
  claim if old @outbound is some(signal) and gets_through(signal, noise, old @far.tone) {
    @far.silence == 0
      and @far.tone == if signal.content is :request(asked) { asked } else { old @far.tone }
  } else {
    @far.silence == min(old @far.silence + 1, silence_ticks)
      and @far.tone == if @far.silence == silence_ticks { meeting_tone } else { old @far.tone }
  }

  // So does the near one, with an acknowledgement in place of a request.
  claim if old @inbound is some(signal) and gets_through(signal, noise, old @near.tone) {
    @near.silence == 0
      and @near.tone == if signal.content is :moving(agreed) { agreed } else { old @near.tone }
  } else {
    @near.silence == min(old @near.silence + 1, silence_ticks)
      and @near.tone == if @near.silence == silence_ticks { meeting_tone } else { old @near.tone }
  }

  // Each signal sets out unspoiled, and noise on its tone garbles it on any tick of its crossing.
  claim if old @outbound is some(signal) and signal.ticks_crossed + 1 < crossing_ticks {
    is_carried(signal, noise, @outbound)
  } else {
    @outbound is none or is_fresh(@outbound, @near.tone)
  }

  claim if old @inbound is some(signal) and signal.ticks_crossed + 1 < crossing_ticks {
    is_carried(signal, noise, @inbound)
  } else {
    @inbound is none or is_fresh(@inbound, old @far.tone)
  }

  // A request that's sent now is for the latest move that the player announced.
  claim @announced == old @announced
  claim if is_fresh(@outbound, @near.tone) and requested(@outbound) is some(tone) {
    @announced.last() == tone
  }

  // The player's choice is only undone when the countdown takes them off another tone.
  claim every tone: Tone {
    if is_bound_for(old self, tone) and not is_bound_for(self, tone) {
      old @near.silence == silence_ticks - 1
        and @near.silence == silence_ticks
        and old @near.tone != meeting_tone
        and @near.tone == meeting_tone
    }
  }

  // A move stays wanted until its own request is acknowledged, or the player has to fall back.
  claim @near.wanted
    == if old @inbound is some(signal) and gets_through(signal, noise, old @near.tone) {
      is_answered = signal.content is :moving(agreed)
        and old @near.wanted == agreed
        and old @near.asked == agreed
      if is_answered { none } else { old @near.wanted }
    } else if old @near.silence == silence_ticks - 1 and old @near.tone != meeting_tone {
      none
    } else {
      old @near.wanted
    }

  // The far modem hears a request, and acknowledges it, just when it gets through.
  claim if old @outbound is some(signal)
      and gets_through(signal, noise, old @far.tone)
      and signal.content is :request(asked) {
    @heard == old @heard + [asked] and acknowledged(@inbound) == asked
  } else {
    @heard == old @heard
      and (acknowledged(@inbound) is none or not is_fresh(@inbound, old @far.tone))
  }

  @ticks += 1
  @near.listen(cross(edit @inbound, noise, @near.tone))
  if cross(edit @outbound, noise, @far.tone) is some(message) {
    if message is :request(asked) { @heard = proof_only(@heard + [asked]) }

    // Even a request is answered on the tone that it came on, where the near modem is listening.
    tone = @far.tone
    @inbound = Signal { content: @far.hear(message), tone }
  } else {
    @far.hear_nothing()
  }

  transmit(edit @near, edit @outbound)
}

fn transmit(edit near: Near, edit line: Signal<Message>?) {
  if near.speak() is some(message) { line = Signal { content: message, tone: near.tone } }
}

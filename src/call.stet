// A call: the two modems, and the line between them.
import ./far { Far }
import ./near { Near }
import ./noise { Spectrum }
import ./protocol { Message, Reply, crossing_ticks, silence_ticks, tick_length }
import ./tone { Tone, meeting_tone }

// Something on its way across the line. Noise on any tick of the crossing garbles it.
pub data Signal<T> { content: T, tone: Tone, ticks_crossed: Size = 0, is_garbled: Bool = false }

// Moves a signal along by one tick, and returns its content if a modem on `listener` hears it now.
fn cross<T: Copy>(edit line: Signal<T>?, noise: Spectrum, listener: Tone) -> T? {
  var signal = try line.take()
  signal.ticks_crossed += 1
  if noise.jams(signal.tone) { signal.is_garbled = true }
  if signal.ticks_crossed < crossing_ticks {
    line = signal
    return none
  }

  if signal.is_garbled or signal.tone != listener { none } else { signal.content }
}

pub type Call {
  pub readonly near: Near,
  pub readonly far: Far,
  pub readonly outbound: Signal<Message>? = none,
  pub readonly inbound: Signal<Reply>? = none,
  pub readonly ticks: Size = 0,
}

pub fn Call.new(take letter: List<Char>) -> Call {
  var call = Call { near: Near.new(letter), far: Far.new() }
  call.transmit()
  call
}

pub fn Call.is_delivered(self) -> Bool { @far.received.size == @near.letter.size }
pub fn Call.time(self) -> Duration { tick_length * @ticks }

// Announces a move. The request talks over any piece of the letter that's still crossing.
pub fn Call.ask_for(edit self, tone: Tone) {
  @near.ask_for(tone)
  @transmit()
}

// Passes one tick with this noise on the line.
pub fn Call.tick(edit self, noise: Spectrum) {
  @ticks += 1
  @near.listen(cross(edit @inbound, noise, @near.tone))
  if cross(edit @outbound, noise, @far.tone) is some(message) {
    // Even a request is answered on the tone that it came on, where the near modem is listening.
    tone = @far.tone
    @inbound = Signal { content: @far.hear(message), tone }
  } else {
    @far.hear_nothing()
  }

  @transmit()
}

fn Call.transmit(edit self) {
  if @near.speak() is some(message) { @outbound = Signal { content: message, tone: @near.tone } }
}

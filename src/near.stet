// The player's modem. It sends one message in each round trip, and repeats it until it's answered.
import ./protocol { Message, Reply, Silence, round_trip_ticks, silence_ticks }
import ./tone { Tone, meeting_tone }

pub type Near {
  pub readonly letter: List<Char>,
  // How much of the letter the far modem is known to have.
  pub readonly confirmed: Size = 0,
  pub readonly tone: Tone = meeting_tone,
  // A move that the player has asked for, and that hasn't been acknowledged yet.
  pub readonly wanted: Tone? = none,
  // The move that its last message asked for, if that was a request.
  pub readonly asked: Tone? = none,
  // The ticks since it last heard anything. The count stops at `silence_ticks`.
  pub readonly silence: Silence = silence_ticks,
  // What's left of the round trip of the message that it sent last.
  pub readonly ticks_until_turn: Size = 0,
} where confirmed <= letter.size
  claim if @silence == silence_ticks { @tone == meeting_tone }

pub fn Near.new(take letter: List<Char>, confirmed: Size = 0) -> Near { Near { letter, confirmed } }

// It screeches on the meeting tone until it's answered. That's also how a call begins.
pub fn Near.is_searching(self) -> Bool { @silence == silence_ticks }

// The tone that it will be listening on this many ticks from now, if it hears nothing before then.
pub fn Near.tone_in(self, ticks: Int) -> Tone {
  if @silence + ticks > silence_ticks { meeting_tone } else { @tone }
}

// A request doesn't wait for its turn, unless it would talk over an earlier request.
pub fn Near.ask_for(edit self, tone: Tone) {
  if @wanted is none {
    // Even staying put has to be asked for, if a dropped request may still be answered.
    if tone == @tone and (@asked is none or @asked == tone) { return }
    @ticks_until_turn = 0
  }

  @wanted = tone
}

// Passes a tick, in which this reply got through, or none did.
pub fn Near.listen(edit self, heard: Reply?) {
  @ticks_until_turn = max(@ticks_until_turn - 1, 0)
  reply = heard else return @hear_nothing()
  @silence = 0
  match reply {
    :received(count) => @confirmed = count
    :moving(tone) => {
      @tone = tone
      if @wanted == tone { @wanted = none }
    }
  }
}

fn Near.hear_nothing(edit self) {
  if @is_searching() { return }
  @silence += 1
  if @silence == silence_ticks and @tone != meeting_tone {
    @tone = meeting_tone

    // The noise has moved on since the player chose that tone.
    @wanted = none
  }
}

// Returns the message to send now, or none if it's still waiting for a reply.
pub fn Near.speak(edit self) -> Message? {
  if @ticks_until_turn > 0 { return none }
  @ticks_until_turn = round_trip_ticks
  @asked = @wanted
  if @wanted is some(tone) { return :request(tone) }
  if @is_searching() { return :screech }
  :text(@confirmed, copy @letter[@confirmed..].first_items(@tone.width.letters))
}

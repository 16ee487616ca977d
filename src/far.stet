// The modem at the far end. It never speaks first, and knows only what it hears.
import ./protocol { Message, Reply, Silence, silence_ticks }
import ./tone { Tone, meeting_tone }

pub type Far {
  pub readonly tone: Tone,
  // The ticks since it last heard anything. The count stops at `silence_ticks`.
  pub readonly silence: Silence,
  pub readonly received: List<Char>,
}
  claim if @silence == silence_ticks { @tone == meeting_tone }

pub fn Far.new(take received: List<Char> = []) -> Far {
  Far { tone: meeting_tone, silence: silence_ticks, received }
}

// The tone that it will be listening on this many ticks from now, if it hears nothing before then.
pub fn Far.tone_in(self, ticks: Int) -> Tone {
  if @silence + ticks > silence_ticks { meeting_tone } else { @tone }
}

// Passes a tick in which nothing was heard.
pub fn Far.hear_nothing(edit self) {
  claim @silence == min(old @silence + 1, silence_ticks)
  claim @tone == if @silence == silence_ticks { meeting_tone } else { old @tone }
  claim @received == old @received

  @silence = min(@silence + 1, silence_ticks)
  if @silence == silence_ticks { @tone = meeting_tone }
}

// Passes a tick in which a message got through, and returns the reply to it.
pub fn Far.hear(edit self, message: Message) -> Reply {
  claim @silence == 0
  claim if message is :request(asked) {
    @tone == asked and result == :moving(asked)
  } else {
    @tone == old @tone and result == :received(@received.size)
  }

  @silence = 0
  match message {
    :screech => {}
    :text(start, letters) => @keep_new_letters(start, letters)
    :request(asked) => {
      @tone = asked
      return :moving(asked)
    }
  }

  :received(@received.size)
}

// A piece is sent again when its reply is lost, and perhaps on a tone of another width. So it may
// overlap what has arrived by any amount.
fn Far.keep_new_letters(edit self, start: Size, letters: [Char]) {
  known = @received.size - start
  if 0 <= known <= letters.size { @received.extend(letters[known..]) }
}

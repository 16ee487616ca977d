// One call as the player meets it. This module knows nothing about the screen.
import ./bands { LineNumber, noise_at }
import ./call { Call }
import ./letters { letter_for }
import ./noise { Spectrum }
import ./tone { Tone, meeting_tone }

pub type Game {
  pub readonly line: LineNumber,
  pub readonly call: Call,
  // The tone that the player is pointing at. Nothing is sent until it's announced.
  pub aim: Tone = meeting_tone,
}

pub fn Game.new(line: LineNumber) -> Game { Game { line, call: Call.new(letter_for(line)) } }

// The noise that will be on the line this many ticks from now. Both the screen and the call get
// their noise from here.
pub fn Game.noise_in(self, ticks: Int) -> Spectrum { noise_at(@line, @call.ticks + ticks) }

pub fn Game.announce(edit self) { @call.ask_for(@aim) }

pub fn Game.tick(edit self) {
  if not @call.is_delivered() { @call.tick(@noise_in(1)) }
}

pub fn Game.received_text(self) -> Text { Text.from_chars(@call.far.received) }

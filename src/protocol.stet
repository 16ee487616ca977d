// What the two modems say to each other, and the times that they've agreed on.
import ./tone { Tone }

// Time is counted in ticks of this length.
pub const tick_length = 100ms

// A signal takes this many ticks to cross the line.
pub const crossing_ticks = 4
pub const round_trip_ticks = 2 * crossing_ticks

// A modem that has heard nothing for this many ticks goes back to the meeting tone. It's a little
// over three round trips, so two lost signals in a row are survived.
pub const silence_ticks = 25

pub type Silence = Int where 0 <= it <= silence_ticks

// From the near modem to the far one.
pub type Message =
  | screech                                 // Is anyone there?
  | text(start: Size, letters: List<Char>)  // A piece of the letter, and where it belongs.
  | request(Tone)                           // Please move to this tone.

// From the far modem to the near one.
pub type Reply =
  | received(count: Size)  // How much of the letter has arrived.
  | moving(Tone)           // Acknowledges a request.

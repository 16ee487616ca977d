// A modem's tone: where it sits on the line, and how much of the line it takes up.

pub const pitch_count = 13

// Pitches are numbered from the lowest.
pub type Pitch = Int where 0 <= it < pitch_count

pub fn hertz(pitch: Pitch) -> Int { 600 + 200 * pitch }

// `reach` is how many pitches a tone covers on each side of its own, and `letters` is how many it
// carries in one signal.
pub table Width | reach: Int | letters: Int {
  narrow        | 0          | 4
  medium        | 1          | 12
  wide          | 2          | 20
}

pub data Tone { pitch: Pitch, width: Width } where width.reach <= pitch < pitch_count - width.reach

// Both modems start here, and come back here when they've lost each other.
pub const meeting_tone = Tone { pitch: 6, width: :narrow }

pub fn Tone.lowest(self) -> Pitch { @pitch - @width.reach }
pub fn Tone.highest(self) -> Pitch { @pitch + @width.reach }
pub fn Tone.covers(self, pitch: Pitch) -> Bool { @lowest() <= pitch <= @highest() }

// Returns the tone of this width that's closest to `pitch` and still fits on the line.
fn nearest(pitch: Int, width: Width) -> Tone {
  Tone { pitch: pitch.clamp(width.reach, pitch_count - 1 - width.reach), width }
}

pub fn Tone.raised(self) -> Tone { nearest(@pitch + 1, @width) }
pub fn Tone.lowered(self) -> Tone { nearest(@pitch - 1, @width) }

pub fn Tone.widened(self) -> Tone {
  nearest(@pitch, if @width is :narrow { :medium } else { :wide })
}

pub fn Tone.narrowed(self) -> Tone {
  nearest(@pitch, if @width is :wide { :medium } else { :narrow })
}

pub Tone is Shown {
  fn text(self) -> Text { "{hertz(@pitch)} Hz {@width.name}" }
}

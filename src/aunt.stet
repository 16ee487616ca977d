// The aunt, who picks up the extension and talks over all but a gap in the line.
import ./noise { Spectrum }
import ./tone { pitch_count }

const talking_ticks = 40

// Her gap is centered on 2600 Hz and on 1000 Hz, by turns.
const high_gap = 10
const low_gap = 2

// She picks up once in each `period` of ticks. Her gap reaches this many pitches on each side of
// its center.
pub data Aunt { period: Size, gap_reach: Size } where period > talking_ticks

// Returns her voice at this tick of a call, or none if she isn't on the line then.
pub fn Aunt.voice_at(self, tick: Int) -> Spectrum? {
  pickups = tick / @period
  if pickups < 1 or tick % @period >= talking_ticks { return none }
  center = if pickups % 2 == 1 { high_gap } else { low_gap }
  var voice = Spectrum { pitches: [:crackle; pitch_count] }
  for pitch in center - @gap_reach..=center + @gap_reach { voice.pitches[pitch] = :clear }
  voice
}

// The noise on the line at one moment, and which tones it spoils.
import ./tone { Tone, Width, pitch_count }

// From the faintest to the loudest.
pub type Noise = clear | hiss | hum | crackle

// A wider tone spreads the same power more thinly, so fainter noise is enough to spoil it.
pub table spoils(noise: Noise, width: Width) -> Bool {
  :crackle | _                => true
  :hum     | :medium or :wide => true
  :hiss    | :wide            => true
  _        | _                => false
}

// The noise on each pitch.
pub data Spectrum { pitches: [Noise; pitch_count] }

pub const quiet = Spectrum { pitches: [:clear; pitch_count] }

pub fn Spectrum.jams(self, tone: Tone) -> Bool {
  claim result == any pitch in 0..pitch_count {
    (pitch - tone.pitch).abs() <= tone.width.reach and spoils(@pitches[pitch], tone.width)
  }

  for pitch in tone.lowest()..tone.highest() + 1 {
    if spoils(@pitches[pitch], tone.width) { return true }
  }

  false
}

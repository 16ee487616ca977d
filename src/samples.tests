// Tones, noise and messages that the modems' tests share.
import ./noise { Noise, Spectrum, quiet }
import ./protocol { Message }
import ./tone { Pitch, Tone, pitch_count }

pub const high = Tone { pitch: 10, width: :medium }
pub const low = Tone { pitch: 2, width: :narrow }

pub const storm = Spectrum { pitches: [:crackle; pitch_count] }

// The line is quiet but for this noise on one pitch.
pub fn only(noise: Noise, pitch: Pitch) -> Spectrum {
  var spectrum = quiet
  spectrum.pitches[pitch] = noise
  spectrum
}

pub fn crackle_on(tone: Tone) -> Spectrum { only(:crackle, tone.pitch) }

pub fn piece(start: Size, text: Str) -> Message { :text(start, text.char_list()) }

// The bands of noise on a line. They depend only on the line's number and the time, so the player
// can be shown what's coming, and can try the same line again.
import random
import ./noise { Noise, Spectrum, quiet }
import ./tone { pitch_count }

pub const line_count = 10_000
pub type LineNumber = Int where 0 <= it < line_count

pub fn line_after(line: LineNumber) -> LineNumber { (line + 1) % line_count }

// Every call begins with this much quiet, for the modems to meet and the player to look ahead.
pub const opening_ticks = 35

// The most pitches that a band drifts by, from one end of it to the other.
const max_drift = 4

// Each source makes one band in each of its periods, which are in ticks. The periods differ, so
// that the bands keep meeting in new ways. A later source is louder, and covers an earlier one.
table Source | noise: Noise | period: Int | min_ticks: Int | max_ticks: Int | thickness: Int {
  rain       | :hiss        | 67          | 28             | 48             | 3
  mains      | :hum         | 59          | 22             | 42             | 2
  crosstalk  | :hum         | 83          | 30             | 55             | 2
  storm      | :crackle     | 73          | 30             | 50             | 3
  loose_wire | :crackle     | 47          | 10             | 22             | 1
}

// `start` counts from the beginning of the band's period. Its lowest pitch drifts from `from` to
// `to`.
data Band { start: Int, ticks: Int, from: Int, to: Int }

fn Source.band(self, line: LineNumber, period_index: Int) -> Band {
  var rng = random.stream(line, period_index * Source.all.size + Int(self))
  ticks = rng.between(@min_ticks, @max_ticks)
  start = rng.between(0, @period - ticks)

  // A band may hang over the edge of the line. Otherwise the edges would be a safe place to sit.
  from = rng.between(1 - @thickness, pitch_count - 1)
  to = rng.between(max(from - max_drift, 1 - @thickness), min(from + max_drift, pitch_count - 1))
  Band { start, ticks, from, to }
}

// Returns the band's lowest pitch at this tick of its period, or none if it isn't on the line then.
fn Band.lowest_at(self, tick: Int) -> Int? {
  age = tick - @start
  if not 0 <= age < @ticks { return none }
  drift = @to - @from
  @from + drift.sign() * (age * (drift.abs() + 1) / @ticks)
}

pub fn noise_at(line: LineNumber, tick: Int) -> Spectrum {
  var spectrum = quiet
  elapsed = tick - opening_ticks
  if elapsed < 0 { return spectrum }
  for source in Source.all {
    band = source.band(line, elapsed / source.period)
    lowest = band.lowest_at(elapsed % source.period) else continue
    for pitch in max(lowest, 0)..min(lowest + source.thickness, pitch_count) {
      spectrum.pitches[pitch] = source.noise
    }
  }

  spectrum
}

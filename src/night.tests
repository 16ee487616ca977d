import ./bands { LineNumber }
import ./tone { hertz }

test "each night has its own letter, of about the same length" {
  greetings = Night.all.map(night => night.text.cut(',').0)
  expect greetings
    == ["Dearest Mabel", "Sweetest Mabel", "My own Mabel", "Beloved Mabel", "Darling Mabel"]
  expect Night.all.all(night => 560 <= night.letter().size <= 580)
}

test "a single call sends Monday's, Wednesday's or Friday's letter, by its line" (
  line: LineNumber,
) {
  expect letters.letter_for(line) == [Night.monday, :wednesday, :friday][line % 3].letter()
}

expect Night.monday.aunt is none

test "the aunt talks for 4 seconds at each of her times, over all but a gap that takes turns" {
  (night, seconds, gap) =
    each((Night.tuesday, 20, 200), (:wednesday, 15, 200), (:thursday, 15, 0), (:friday, 10, 0))
  aunt = night.aunt else panic("there's no aunt")

  // The gap's center at each tick of seven minutes.
  var centers = Map<Int, Int>(), next = 2600, start = 10 * seconds
  while start < 4200 {
    for tick in start..start + 40 { centers[tick] = next }
    next = if next == 2600 { 1000 } else { 2600 }
    start += 10 * seconds
  }

  for tick in 0..4200 {
    expect (aunt.voice_at(tick) is not none) == centers.has(tick)
    voice = aunt.voice_at(tick) else continue
    center = centers.get(tick) else continue
    for pitch, noise in voice.pitches {
      expect noise == if (hertz(pitch) - center).abs() <= gap { :clear } else { :crackle }
    }
  }
}

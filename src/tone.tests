test "a tone moves one pitch at a time, and stops at the edges of the line" {
  expect meeting_tone.raised() == Tone { pitch: 7, width: :narrow }
  expect meeting_tone.lowered() == Tone { pitch: 5, width: :narrow }
  expect Tone { pitch: 10, width: :wide }.raised().pitch == 10
  expect Tone { pitch: 0, width: :narrow }.lowered().pitch == 0
}

test "a tone has three widths" {
  expect meeting_tone.narrowed() == meeting_tone
  expect meeting_tone.widened().width == :medium
  expect meeting_tone.widened().widened().widened().width == :wide
  expect meeting_tone.widened().widened().narrowed().width == :medium
}

test "widening at an edge pushes the tone inward" {
  expect Tone { pitch: 12, width: :narrow }.widened() == Tone { pitch: 11, width: :medium }
  expect Tone { pitch: 1, width: :medium }.widened() == Tone { pitch: 2, width: :wide }
}

test "a wide tone covers five pitches" {
  pitch = each(0..13)
  expect Tone { pitch: 4, width: :wide }.covers(pitch) == (2 <= pitch <= 6)
}

expect "{meeting_tone}" == "1800 Hz narrow"

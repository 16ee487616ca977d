import ./samples { only }

fn widths_jammed(spectrum: Spectrum) -> List<Width> {
  Width.all.filter(width => spectrum.jams(Tone { pitch: 6, width }))
}

test "louder noise jams narrower tones" {
  expect widths_jammed(quiet) == []
  expect widths_jammed(only(:hiss, 6)) == [:wide]
  expect widths_jammed(only(:hum, 6)) == [:medium, :wide]
  expect widths_jammed(only(:crackle, 6)) == [:narrow, :medium, :wide]
}

test "noise only jams a tone that it touches" {
  expect widths_jammed(only(:crackle, each(5, 7))) == [:medium, :wide]
  expect widths_jammed(only(:crackle, each(4, 8))) == [:wide]
  expect widths_jammed(only(:crackle, each(3, 9))) == []
}

import ./tone { pitch_count }

const storm = Spectrum { pitches: [:crackle; pitch_count] }

test "after a split, the ends meet again and the letter goes on" {
  var call = Call.new("Dearest Mabel".char_list())
  call.ask_for(Tone { pitch: 10, width: :medium })
  for _ in 0..4 { call.tick(quiet) }
  call.tick(storm)
  expect call.near.tone != call.far.tone

  // Noise on every other pitch makes no difference.
  var elsewhere = storm
  elsewhere.pitches[meeting_tone.pitch] = :clear

  // She's back after 2.9 seconds, in time for the fifth try of the request.
  recover(edit call, [each(quiet, elsewhere); recovery_ticks])
  expect call.time() == 4.8s and call.far.received == "Dearest Mabe".char_list()
}

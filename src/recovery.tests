import ./playing { pass_ticks }
import ./samples { high, storm }

test "after a split, the ends meet again and the letter goes on" {
  var call = Call.new("Dearest Mabel".char_list())
  call.ask_for(high)
  pass_ticks(edit call, 4, quiet)
  call.tick(storm)
  expect call.near.tone != call.far.tone

  // Noise on every other pitch makes no difference.
  var elsewhere = storm
  elsewhere.pitches[meeting_tone.pitch] = :clear

  // She's back after 2.9 seconds, in time for the fifth try of the request.
  recover(edit call, [each(quiet, elsewhere); recovery_ticks])
  expect call.time() == 4.8s and call.far.received == "Dearest Mabe".char_list()
}

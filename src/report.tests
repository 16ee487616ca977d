import ./game { delivered_in }
import ./playing { announce_at, play_to_end }
import ./tone { meeting_tone }
import ./week { week_with }

test stopwatch {
  0s     => "0:00.0"
  59.9s  => "0:59.9"
  605.1s => "10:05.1"
}

test "a delivery is reported with its line, and Mabel's answer suits how the call went" {
  var game = Game.dial_single(2)
  play_to_end(edit game)
  expect outcome(game) == "Delivered in 2:25.2: all 570 letters, on line 2."
  expect answer(game).starts_with("Lovely, Walter.")

  var abandoned = game.redialed()
  abandoned.hang_up()
  expect answer(abandoned) == "Walter? Walter, are you there?"
}

test "only a faster delivery beats the best time" {
  var slow = Game.dial_single(0)
  play_to_end(edit slow)
  best = stopwatch(slow.call.time())
  expect comparison(slow) is none

  var faster = slow.redialed()
  announce_at(edit faster, 0s, meeting_tone.widened())
  play_to_end(edit faster)
  expect comparison(faster) == "That beats your best on this line, {best}."

  var tied = slow.redialed()
  play_to_end(edit tied)
  expect comparison(tied) == "Your best on this line is {best}."

  var abandoned = slow.redialed()
  abandoned.hang_up()
  expect comparison(abandoned) == "Your best on this line is {best}."
}

test "Mabel's answer changes at 40, 60, 90 and 120 seconds" {
  answers = [
    "Oh, Walter. All my lights came on at once.",
    "You still have the finest handshake in the county. Yes. ACK. Yes.",
    "I heard every word. Call again tomorrow.",
    "It was worth the wait, dear. It always is.",
    "Lovely, Walter. But you may speak a little wider next time.",
  ]

  for index, boundary in [40s, 60s, 90s, 120s] {
    expect answer(delivered_in(boundary - 100ms)) == answers[index]
    expect answer(delivered_in(boundary)) == answers[index + 1]
  }
}

test "a call that's cut off says so" {
  var game = Game.dial_in_week(week_with(:monday, 0, 7s))
  play_to_end(edit game)
  expect outcome(game) == "You were cut off after 0:02.0, with 8 of 575 letters delivered."
  expect answer(game) == "Walter? Walter, are you there?"
}

test "in a week, the outcome gives the call's time, and Mabel's answer goes by the night's" {
  (earlier, expected) = each((58.7s, "You still have the finest"), (58.8s, "I heard every word."))

  // Monday took 45 seconds off the card, and Tuesday's first dial took 5.
  var game = Game.dial_in_week(week_with(:tuesday, 565, 7m - 50s - earlier))
  play_to_end(edit game)
  expect outcome(game) == "Delivered in 0:01.2: all 566 letters, on line 1."
  expect answer(game).starts_with(expected)
}

test "a delivered letter of one is 1 letter" {
  (letter, count) = each(("x", "1 letter"), ("xo", "all 2 letters"))
  var game = Game.dial_single(0, letter.char_list())
  play_to_end(edit game)
  expect outcome(game) == "Delivered in 0:01.2: {count}, on line 0."
}

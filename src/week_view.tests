import ./game { Game }
import ./player { Player, right, smallest_window, up }
import ./playing { play_to_end }
import ./save
import ./save_file
import ./screen_text { panel_words }
import ./week { week_at, week_with }

with save_file

test "w starts a week on the title screen's line, and only n leads back to it from an ending" {
  var player = Player.at_title(9999, smallest_window)
  expect player.shows("w a week of calls")
  player.press("w")
  player.wait(10)
  expect player.shows("Monday 0 of 575 letters 0:00.0 tonight Tuesday 0 of 566 letters 0:00.0")
  expect player.shows("Credit 7:00.0 Next line 9999 No best week yet")

  player.press(" ")
  expect player.shows("Monday line 9999 0 of 575 letters 0:00.0 Credit 6:55.0")
  player.wait(30)
  player.press("qr \rwasdp{up}")
  player.wait(10)
  expect player.shows("12 of 575 letters 0:03.0 Credit 6:52.0 You hung up")
    and not player.shows("redial")
  expect panel_words(player.screen()) == "Dearest Mabe"

  player.press("n")
  expect player.shows("Monday 12 of 575 letters 0:03.0 tonight")
    and player.shows("Credit 6:52.0 Next line 0")
  player.press("q")
  expect player.session.has_quit()
}

test "Enter dials from the week's screen" {
  var player = Player.at_title(0)
  player.press("w\r")
  expect player.shows("Monday line 0 0 of 575 letters 0:00.0 Credit 6:55.0")
}

test "the week's screen says how often the aunt will pick up, and fits" {
  (night, words) = each(
    (Night.monday, "won't pick up"),
    (:tuesday, "will pick up every 20 seconds"),
    (:wednesday, "will pick up every 15 seconds"),
    (:thursday, "will pick up every 15 seconds"),
    (:friday, "will pick up every 10 seconds"),
  )
  var player = Player.in_call(Game.dial_in_week(week_at(night)), smallest_window)
  player.press("qn")
  expect player.shows("The aunt {words} tonight.") and not player.shows("…")
}

test "a letter that took calls of 25.0 and 34.9 seconds is answered for 59.9, and Tuesday follows" {
  var player = Player.in_call(
    Game.dial_in_week(Week.new(0).after_dial().after_call(250, 335)),
    smallest_window,
  )
  player.wait(1)
  player.press("{right} ")
  play_to_end(edit player.app.game())
  expect player.shows("Delivered in 0:34.9")
  expect player.shows("You still have the finest handshake in the county. Yes. ACK. Yes.")
  player.press("n")
  expect player.shows("Monday 575 of 575 letters 0:59.9 delivered")
  expect player.shows("Tuesday 0 of 566 letters 0:00.0 tonight") and player.shows("Credit 5:50.1")
}

test "a finished week gives its result and Mabel's last word, and Space sets up a new one" {
  (week, ending, verdict, best) = each(
    (
      week_with(:monday, 0, 7s),
      "You were cut off after 0:02.0",
      "YOU LOST THE WEEK",
      "No best week yet",
    ),
    (week_with(:monday, 571, 6.2s), "Delivered in 0:01.2", "YOU LOST THE WEEK", "No best week yet"),
    (
      week_with(:friday, 566, 6.2s),
      "Delivered in 0:01.2",
      "YOU WON THE WEEK, with 0:00.0",
      "Best week: 0:00.0",
    ),
  )
  var player = Player.in_call(Game.dial_in_week(week), smallest_window)
  player.wait(30)
  expect player.shows("LOW CREDIT 0:00.0 {ending}")
  player.press("n")
  expect player.shows(verdict) and player.shows("Mabel: \"") and not player.shows("…")
  player.press(" ")
  expect player.shows("Monday 0 of 575 letters 0:00.0 tonight")
  expect player.shows("Credit 7:00.0 Next line {week.next_line + 1} {best}")
}

test "a new week, a dial and each way that a call ends are saved at once" {
  (credit, columns, keys) =
    each((6.1s, 80, ""), (6.2s, 80, ""), (7s, 80, "q"), (7s, 80, "pq"), (7s, 40, "q"))
  start = week_with(:friday, 566, credit)
  save.write(start)
  var player = Player.at_title(42)
  player.press("w ")
  player.wait(10)
  expect save_file.read() == start.after_dial()

  player.resize((columns, 24))
  player.press(keys)
  player.wait(2)
  expect not player.app.game().is_in_progress() and save_file.read() == player.app.game().week()
  player.press("n ")
  expect save_file.read() == player.app.game().week().map(week => week.next())
}

// Plays drawn weeks through the screens, and compares them with a slow model.
import ./bands
import ./night { Night }
import ./player { Player, smallest_window }
import ./playing { announce_at }
import ./report
import ./save_file
import ./tone { Tone }

with save_file

// The week as a player would keep it on paper, from the rules alone.
type Ledger {
  line: Int,
  night: Int = 0,
  text: Text = "",
  dials: Int = 0,
  times: List<Duration> = [0s, 0s, 0s, 0s, 0s],
}

fn Ledger.credit(self) -> Duration {
  7m - 5s * @dials - Duration.from_ms(@times.sum(time => time.ms()))
}

type Span = Int where 0 <= it <= 1500
type Exit = back_to_week | quit_at_ending | ctrl_c | kill

// A call that announces a tone at its start, and lasts this long unless it ends by itself.
data Attempt { tone: Tone, ticks: Span?, exit: Exit }
type Attempts = List<Attempt> where it.size <= 10

test "through any calls, quits and kills, the week agrees with a ledger" (
  line: bands.LineNumber,
  attempts: Attempts,
) {
  run_as_written()
  var player = Player.at_title(line, smallest_window), ledger = Ledger { line }
  player.press("w")
  for attempt in attempts {
    is_over = ledger.night == 5 or ledger.credit() <= 5s
    expect player.shows("set up a new week") == is_over
    if is_over {
      player.press(" ")
      ledger = Ledger { line: ledger.line }
    }

    player.press(" ")
    expect player.app.game().line == ledger.line
      and player.app.game().received_text() == ledger.text
    ledger.dials += 1
    ledger.line = if ledger.line == 9999 { 0 } else { ledger.line + 1 }

    announce_at(edit player.app.game(), 0s, attempt.tone)
    var ticks = 0
    while player.app.game().phase is :live and ticks != attempt.ticks {
      player.app.tick(:caught_up)
      ticks += 1
    }

    (text, letter) = (player.app.game().received_text(), Night.all[ledger.night].text)
    expect letter.starts_with(text) and text.starts_with(ledger.text)
    is_lost = attempt.exit is :kill and player.app.game().phase is :live
    if not is_lost {
      ledger.times[ledger.night] += 100ms * ticks
      ledger.text = if text == letter { "" } else { text }
      if text == letter { ledger.night += 1 }
    }

    match attempt.exit {
      :back_to_week => player.press(if player.app.game().phase is :live { "qn" } else { "n" })
      :quit_at_ending => player.press("qq")
      :ctrl_c => player.app.leave()
      :kill => {}
    }

    if attempt.exit is not :back_to_week {
      player = Player.at_title(42, smallest_window)
      player.press("w")
    }

    expect ledger.credit() >= 0s
    expect player.shows("{report.stopwatch(ledger.credit())} Next line {ledger.line} ")
    for index, night in Night.all {
      size = night.text.size
      has = if index < ledger.night {
        size
      } else if index == ledger.night {
        ledger.text.size
      } else {
        0
      }

      expect player.shows(
        "{night.title} {has} of {size} letters {report.stopwatch(ledger.times[index])}"
      )
    }
  }
}

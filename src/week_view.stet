// The week's screen, which shows between its calls, and its keys.
import extra/term_ui as ui
import ./app { App }
import ./keys { is_any_pressed, is_pressed, key_help }
import ./night { Night }
import ./palette { alarm, faint, far_style, near_style, strong }
import ./protocol { tick_length }
import ./report { stopwatch }
import ./week { Week }
import ./widgets { credit }

const rules =
  "Deliver all five letters on one card. Dialing costs 5 seconds, and then the credit runs "
    + "down with the clock. If you hang up, Mabel keeps what she has."

pub fn show(edit app: App, week: Week) {
  summary(week)
  if app.unsaved is some(unsaved) {
    ui.column(padding: (3, 0), () => {
      ui.text("Saving failed, but you can play on. {unsaved.problem.message}", style: alarm)
    })
  }

  is_open = week.standing() is :open
  action = if is_open { "dial" } else { "set up a new week" }
  key_help([("Space", action), ("q", "quit")])
  if is_any_pressed([:char(' '), :enter]) {
    if is_open { app.dial_in_week(week) } else { app.set_up_week(week.next()) }
  }

  if is_pressed(:char('q')) { ui.quit() }
}

fn summary(week: Week) {
  ui.column(height: :fill, gap: 1, padding: (3, 0), () => {
    ui.label("A   W E E K   O F   C A L L S", style: far_style, align: :center)
    ui.column(() => for night in Night.all { night_row(week, night) })
    ui.row(gap: 3, () => {
      credit(week)
      ui.label("Next line {week.next_line}")
      ui.label(
        if week.best() is some(best) {
          "Best week: {stopwatch(best)} left"
        } else {
          "No best week yet"
        }
      )
    })

    match week.standing() {
      :open => {
        ui.text(forecast(week.tonight), style: strong)
        ui.text(rules)
      }
      :won => last_word(
        "YOU WON THE WEEK, with {stopwatch(week.credit())} left on the card.",
        "Five letters, Walter, and not a bit out of place. I shall leave my answer light on.",
      )
      :lost => last_word(
        "YOU LOST THE WEEK. The card won't pay for another call.",
        "I have kept every word that came, Walter. Buy another card, and tell me the rest.",
      )
    }
  })
}

fn night_row(week: Week, night: Night) {
  received = week.received_on(night)
  (note, style) = if received == night.letter_size() {
    ("delivered", near_style)
  } else if night == week.tonight {
    ("tonight", strong)
  } else {
    ("", faint)
  }

  progress = "{received} of {night.letter_size()} letters".pad_start(18)
  ui.label(
    "{night.title.pad_end(9)}   {progress}   {stopwatch(week.time_on(night))}   {note}",
    style: style,
  )
}

fn forecast(night: Night) -> Text {
  aunt = night.aunt else return "The aunt won't pick up tonight."
  "The aunt will pick up every {(tick_length * aunt.period).seconds()} seconds tonight."
}

fn last_word(verdict: Str, words: Str) {
  ui.text(verdict, style: strong)
  ui.text("Mabel: \"{words}\"", style: far_style)
}

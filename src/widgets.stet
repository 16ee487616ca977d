// The parts that several screens draw, and the room that a call's screens need.
import extra/term_ui as ui
import extra/tui { Run }
import ./game { Game }
import ./noise { Noise }
import ./palette { alarm_tag, faint, far_style, noise_glyph, noise_style, strong }
import ./report { stopwatch }
import ./week { Week }

pub const min_columns = 72
pub const min_rows = 22

const low_credit = 30s

pub fn has_room(columns: Size, rows: Size) -> Bool { columns >= min_columns and rows >= min_rows }

pub fn header(game: Game) {
  ui.row(gap: 2, padding: (1, 0), () => {
    title: Text = if game.night() is some(night) { night.title } else { "STAY ON THE LINE" }
    ui.label(title, style: far_style)
    ui.label("line {game.line}", style: faint)
    ui.spacer()
    ui.label("{game.call.far.received.size} of {game.call.near.letter.size} letters")
    ui.label(stopwatch(game.call.time()), style: strong)
    if game.week() is some(week) { credit(week) }
  })
}

pub fn credit(week: Week) {
  if week.credit() < low_credit {
    ui.label("LOW CREDIT {stopwatch(week.credit())}", style: alarm_tag)
  } else {
    ui.label("Credit {stopwatch(week.credit())}")
  }
}

pub fn legend() {
  entries = [(Noise.hiss, "a wide tone"), (:hum, "medium too"), (:crackle, "them all")]
  ui.row(
    gap: 2,
    padding: (1, 0),
    () => for (noise, victims) in entries {
      ui.styled_text([
        Run { text: noise_glyph(noise).repeat(2), style: noise_style(noise) },
        Run { text: " jams {victims}", style: faint },
      ])
    },
  )
}

// Shows as much of the end of a text as there's room for.
pub fn last_rows(runs: [Run]) {
  ui.canvas((edit frame) => {
    rows = tui.wrap(runs, frame.columns)
    for index, row in rows.last_items(frame.rows) { frame.put_row(0, index, row) }
  })
}

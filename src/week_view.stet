// Draws how the week stands.
import extra/term_ui as ui
import extra/tui { Style }
import ./palette { alarm }
import ./report { stopwatch }
import ./week { Week }

const low_credit = 30s

pub fn credit(week: Week) {
  if week.credit() < low_credit {
    ui.label("LOW CREDIT {stopwatch(week.credit())}", style: Style { ..alarm, reverse: true })
  } else {
    ui.label("Credit {stopwatch(week.credit())}")
  }
}

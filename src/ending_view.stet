// The screen of a call that has ended, and its keys.
import extra/term_ui as ui
import extra/tui { Run }
import ./app { App }
import ./game { Game }
import ./keys { is_pressed, key_help }
import ./palette { far_style, strong }
import ./report
import ./widgets { credit, has_room, header, last_rows, min_columns, min_rows }

const gap = 1  // The blank rows between the ending's parts.
const panel_padding: (Size, Size) = (1, 0)
const border = 1  // ui.panel's is always this thick.

// No key that's used to steer does anything here, since the call may end in the middle of a dodge.
pub fn show(edit app: App) {
  ui.with_size((columns, rows) => {
    if has_room(columns, rows) { full_ending(app.game()) } else { short_ending(app.game()) }
  })

  if app.game().week_at_start is none {
    if is_pressed(:char('r')) { app.game() = app.game().redialed() }
    if is_pressed(:char('n')) { app.game() = app.game().on_next_line() }
  } else if is_pressed(:char('n')) {
    app.back_to_week()
  }

  if is_pressed(:char('q')) { ui.quit() }
}

fn full_ending(game: Game) {
  header(game)
  ui.column(height: :fill, gap: gap, padding: (1, 1), () => {
    ui.label(report.outcome(game), style: strong, align: :center)
    ui.with_size((columns, rows) => letter_and_remarks(game, columns, rows))
  })

  if game.week_at_start is none {
    key_help([("r", "redial this line"), ("n", "try the next line"), ("q", "quit")])
  } else {
    key_help([("n", "back to the week"), ("q", "quit")])
  }
}

// Fills what the rest of the ending leaves. The remarks always show, so a long letter gives way.
fn letter_and_remarks(game: Game, columns: Size, rows: Size) {
  letter = Run { text: game.received_text() }
  remarks = remarks_on(game)
  rows_left = rows - remarks.sum(remark => gap + row_count(remark, columns))
  ui.column(height: :fill, gap: gap, () => {
    if panel_rows(letter, columns) <= rows_left { whole_letter(letter) } else { end_of(letter) }
    for remark in remarks { ui.text(remark.text, style: remark.style, align: :center) }
  })
}

// Mabel's answer, and then any best time.
fn remarks_on(game: Game) -> List<Run> {
  answer = Run { text: "Mabel: \"{report.answer(game)}\"", style: far_style }
  if report.comparison(game) is some(text) { [answer, Run { text }] } else { [answer] }
}

fn whole_letter(letter: Run) {
  panel("What Mabel received", :auto, () => ui.text(letter.text))
}

// The last piece ends the call as it arrives, so the end is the part that nobody has read yet.
fn end_of(letter: Run) {
  ui.column(() => {
    panel("The end of what Mabel received", :fill, () => last_rows([letter]))
    ui.label("To read it all, enlarge the window, or press q to quit and print it.", align: :center)
  })
}

fn panel(title: Str, height: ui.Length, contents: fn()) {
  ui.panel(title, height: height, padding: panel_padding, border_style: far_style, contents)
}

// How tall a `panel` of this width has to be to show the whole letter.
fn panel_rows(letter: Run, columns: Size) -> Size {
  (side_padding, top_padding) = panel_padding
  row_count(letter, columns - 2 * (border + side_padding)) + 2 * (border + top_padding)
}

fn row_count(run: Run, columns: Size) -> Size { tui.wrap([run], columns).size }

fn short_ending(game: Game) {
  ui.text(report.outcome(game), style: strong)
  if game.week() is some(week) { credit(week) }
  ui.text(
    "To read what Mabel received, make the window at least {min_columns} by {min_rows}, or press q "
      + "to quit and print it."
  )
}

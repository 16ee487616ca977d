// The screen of a call that has ended, and its keys.
import extra/term_ui as ui
import extra/tui { Run }
import ./app { App }
import ./game { Game }
import ./keys { is_pressed, key_help }
import ./palette { far_style, strong }
import ./report
import ./widgets { credit, has_room, header, last_rows, min_columns, min_rows }

// No key that's used to steer does anything here, since the call may end in the middle of a dodge.
pub fn show(edit app: App) {
  ui.with_size((columns, rows) => {
    if has_room(columns, rows) {
      full_ending(app.game, columns, rows)
    } else {
      short_ending(app.game)
    }
  })

  if app.game.dialed is none {
    if is_pressed(:char('r')) { app.game = app.game.redialed() }
    if is_pressed(:char('n')) { app.game = app.game.on_next_line() }
  } else if is_pressed(:char('n')) {
    app.back_to_week()
  }

  if is_pressed(:char('q')) { ui.quit() }
}

fn full_ending(game: Game, columns: Size, rows: Size) {
  header(game)
  ui.column(height: :fill, gap: 1, padding: (1, 1), () => {
    ui.label(report.outcome(game), style: strong, align: :center)
    if ending_fits(game, columns, rows) { whole_text(game) } else { end_of_text(game) }
    ui.text(spoken_answer(game), style: far_style, align: :center)
    if report.comparison(game) is some(comparison) { ui.label(comparison, align: :center) }
  })

  if game.dialed is none {
    key_help([("r", "redial this line"), ("n", "try the next line"), ("q", "quit")])
  } else {
    key_help([("n", "back to the week"), ("q", "quit")])
  }
}

fn spoken_answer(game: Game) -> Text { "Mabel: \"{report.answer(game)}\"" }

// Whether `full_ending` has room for all that arrived. The player's own letter may be too long.
fn ending_fits(game: Game, columns: Size, rows: Size) -> Bool {
  // The header, the outcome, the panel's two borders, the keys and four blank rows.
  fixed_rows = 9
  comparison_rows = if report.comparison(game) is none { 0 } else { 2 }

  // Each side has a margin, and the panel adds a border and padding.
  answer_rows = row_count(spoken_answer(game), columns - 2)
  text_rows = row_count(game.received_text(), columns - 6)
  fixed_rows + comparison_rows + answer_rows + text_rows <= rows
}

fn row_count(text: Str, columns: Size) -> Size { tui.wrap([Run { text }], columns).size }

fn whole_text(game: Game) {
  ui.panel("What Mabel received", padding: (1, 0), border_style: far_style, () => {
    ui.text(game.received_text())
  })
}

// The last piece ends the call as it arrives, so the end is the part that nobody has read yet.
fn end_of_text(game: Game) {
  ui.column(() => {
    title = "The end of what Mabel received"
    ui.panel(title, height: :fill, padding: (1, 0), border_style: far_style, () => {
      last_rows([Run { text: game.received_text() }])
    })

    ui.label("To read it all, enlarge the window, or press q to quit and print it.", align: :center)
  })
}

fn short_ending(game: Game) {
  ui.text(report.outcome(game), style: strong)
  if game.week() is some(week) { credit(week) }
  ui.text(
    "To read what Mabel received, make the window at least {min_columns} by {min_rows}, or press q "
      + "to quit and print it."
  )
}

// The screen of a call that's in progress, and its keys.
import extra/term_ui as ui
import extra/tui { Run }
import ./app { App }
import ./game { Game }
import ./keys { is_any_pressed, is_pressed, key_help }
import ./link
import ./output
import ./palette { faint, far_style, strong }
import ./protocol { tick_length }
import ./scope
import ./widgets { has_room, header, last_rows, legend, min_columns, min_rows }

pub fn show(edit app: App) {
  ui.with_size((columns, rows) => {
    if has_room(columns, rows) {
      handle_events(edit app)
      draw(app.game())
    } else {
      too_small(edit app)
    }
  })
}

// The player can't dodge noise that isn't on the screen, so the call goes on hold.
fn too_small(edit app: App) {
  ui.text("The call is on hold until the window is at least {min_columns} by {min_rows}.")
  if app.game().phase is :live and ui.every("hold", tick_length) { app.game().pause() }
  if is_pressed(:char('q')) { app.hang_up() }
}

fn handle_events(edit app: App) {
  if app.game().phase is :paused {
    // Ask about these keys even in a stall. A frame hears only the keys that it has asked about,
    // and one that's drawn during a stall is still up when the stall ends.
    wants_to_go_on = is_any_pressed([:char('p'), :char(' '), :enter])
    if wants_to_go_on and output.flow() is not :stalled { app.game().resume() }
  } else {
    if ui.every("tick", tick_length) { app.tick(output.flow()) }
    if is_pressed(:char('p')) { app.game().pause() }
    steer(edit app.game())
  }

  if is_pressed(:char('q')) { app.hang_up() }
}

fn steer(edit game: Game) {
  if is_any_pressed([:up, :char('w')]) { game.aim = game.aim.raised() }
  if is_any_pressed([:down, :char('s')]) { game.aim = game.aim.lowered() }
  if is_any_pressed([:left, :char('a')]) { game.aim = game.aim.narrowed() }
  if is_any_pressed([:right, :char('d')]) { game.aim = game.aim.widened() }
  if is_any_pressed([:char(' '), :enter]) { game.announce() }
}

fn draw(game: Game) {
  header(game)
  ui.canvas(height: :fixed(scope.rows), (edit frame) => scope.draw(edit frame, game))
  legend()
  ui.canvas(height: :fixed(1), (edit frame) => link.draw_wire(edit frame, game.call))
  if game.phase is :paused {
    ui.label("ON HOLD. Press p to go on.", style: strong, align: :center)
  } else {
    ui.styled_text([link.status(game.call, game.aim)], align: :center)
  }

  letter_so_far(game)
  key_help([
    ("↑↓", "aim"),
    ("←→", "width"),
    ("Space", "announce"),
    ("p", "pause"),
    ("q", "hang up"),
  ])
}

fn letter_so_far(game: Game) {
  ui.panel("What Mabel has received", height: :fill, padding: (1, 0), border_style: faint, () => {
    last_rows([Run { text: game.received_text() }, Run { text: "▌", style: far_style }])
  })
}

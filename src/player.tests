// A player for the screens' tests. A Session runs the view with no terminal.
import extra/term_ui as ui
import ./app { App, app_showing }
import ./bands { LineNumber }
import ./game { Game }
import ./own_letter { Letter }
import ./protocol { tick_length }
import ./screen_text { has_words }
import ./view

pub const up = "\x1b[A"
pub const down = "\x1b[B"
pub const right = "\x1b[C"
pub const left = "\x1b[D"

// A window's columns and rows.
pub type Window = (Int, Int)
pub const usual_window: Window = (80, 24)
pub const smallest_window: Window = (72, 22)

pub data Player { app: App, session: ui.Session }

fn Player.new(take app: App, window: Window) -> Player {
  var player = Player { app, session: ui.Session.new(window) }
  _ = player.screen()
  player
}

pub fn Player.at_title(
  line: LineNumber,
  window: Window = usual_window,
  letter: Letter? = none,
) -> Player {
  Player.new(App.new(line, letter), window)
}

pub fn Player.in_call(take game: Game, window: Window = usual_window) -> Player {
  Player.new(app_showing(game), window)
}

pub fn Player.screen(edit self) -> Text {
  @session.render((edit provider) => with ui.View = edit provider { view.show(edit @app) }).text()
}

pub fn Player.shows(edit self, words: Str) -> Bool { has_words(@screen(), words) }

pub fn Player.press(edit self, keys: Str) {
  @session.send_keys(keys)
  _ = @screen()
}

// The real event loop draws a frame at each resize, which is when the view learns its new size.
pub fn Player.resize(edit self, window: Window) {
  @session.resize(window)
  _ = @screen()
}

pub fn Player.wait(edit self, ticks: Int) {
  for _ in 0..ticks {
    @session.advance(tick_length)
    _ = @screen()
  }
}

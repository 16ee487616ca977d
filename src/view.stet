// Draws whichever screen is up. Each has a module of its own, with its keys.
import extra/term_ui as ui
import ./app { App }
import ./call_view
import ./ending_view
import ./palette { alarm_tag }
import ./title_view
import ./week_view

// This runs again after every key or timer, so the app is changed only inside a handler.
pub fn show(edit app: App) {
  // Every screen leaves this corner free, beside its keys.
  if app.unsaved is not none {
    ui.overlay(:bottom_right, () => ui.label("NOT SAVED", style: alarm_tag))
  }

  match app.screen {
    :title(unopened) => title_view.show(edit app, unopened)
    :week(week) => week_view.show(edit app, week)
    :call if app.is_in_a_call() => call_view.show(edit app)
    :call => ending_view.show(edit app)
  }
}

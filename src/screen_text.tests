// Helpers for tests that read a screen.
import extra/tui

// What an 80 by 24 terminal shows once it has been sent this output.
pub fn emulated_screen(output: [u8]) -> Text {
  var pane = tui.Pane.new(80, 24, 0)
  _ = pane.push(output)
  pane.frame(0).text()
}

// The words with single spaces between them, however they were spaced or wrapped.
pub fn screen_words(screen: Str) -> Text { screen.words().list().join(" ") }

pub fn has_words(screen: Str, words: Str) -> Bool { screen_words(screen).contains(words) }

// The words inside the panel, whichever rows they were wrapped onto.
pub fn panel_words(screen: Str) -> Text {
  rows = screen.lines().filter(line => line.trim().starts_with("│"))
  screen_words(rows.join(" ").replace("│", " "))
}

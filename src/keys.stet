// How every screen listens for its keys, and lists them.
import extra/term_ui as ui
import extra/tui { Key, Run }
import ./palette { strong }

// A capital counts as its small letter, since Caps Lock may be on.
pub fn is_pressed(key: Key) -> Bool {
  ui.is_pressed(key) or (key is :char(char) and ui.is_pressed(:char(char.upper_ascii())))
}

pub fn is_any_pressed(keys: [Key]) -> Bool { keys.any(key => is_pressed(key)) }

pub fn key_help(keys: [(Str, Str)]) {
  ui.row(
    gap: 3,
    padding: (1, 0),
    () => for (key, action) in keys {
      ui.styled_text([Run { text: key, style: strong }, Run { text: " {action}" }])
    },
  )
}

// The game's colors. Nothing depends on color alone, so it can be played with NO_COLOR.
import extra/tui { Style }
import ./noise { Noise }

pub const near_style = Style { color: :numbered(42), bold: true }
pub const far_style = Style { color: :numbered(213), bold: true }
pub const alarm = Style { color: :numbered(203), bold: true }
pub const alarm_tag = Style { ..alarm, reverse: true }
pub const strong = Style { bold: true }
pub const faint = Style { dim: true }

pub table noise_glyph(noise: Noise) -> Str {
  :clear   => " "
  :hiss    => "░"
  :hum     => "▒"
  :crackle => "▓"
}

pub table noise_style(noise: Noise) -> Style {
  :clear   => Style {}
  :hiss    => Style { color: :numbered(39) }
  :hum     => Style { color: :numbered(214) }
  :crackle => Style { color: :numbered(196) }
}

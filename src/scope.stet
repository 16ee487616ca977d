// The picture of the line. Pitch runs upward, and each column to the right is one tick further
// into the future.
import extra/tui { Frame, Style }
import ./deadline
import ./game { Game }
import ./noise { Noise, Spectrum, spoils }
import ./palette {
  alarm, alarm_tag, faint, far_style, near_style, noise_glyph, noise_style, strong,
}
import ./tone { Pitch, Tone, hertz, meeting_tone, pitch_count }

// One for each pitch, below a row of captions.
pub const rows = pitch_count + 1

// The tags are all to the left of now, so that they never hide any noise.
const far_column = 7
const near_column = 12
const aim_column = 17
const now_column = 20

fn row_of(pitch: Pitch) -> Int { pitch_count - pitch }

pub fn draw(edit frame: Frame, game: Game) {
  // The index is the number of ticks from now.
  future = List.filled_by(max(frame.columns - now_column, 1), ticks => game.noise_in(ticks))
  near = game.call.near
  marker_ticks = deadline.ticks_ahead(game.call, game.aim)
  draw_scale(edit frame)
  draw_marker(edit frame, now_column + marker_ticks, deadline.is_too_late(game.call))
  draw_noise(edit frame, future)
  name_aunt(edit frame, game, future.size)

  draw_path(edit frame, game, future, near.tone, from: 1, glyph: "─", style: near_style)
  if game.aim != near.tone {
    // A move that's announced now starts to carry letters just past the marker.
    draw_path(edit frame, game, future, game.aim, marker_ticks + 1, glyph: "•", style: strong)
  }

  draw_tag(edit frame, far_column, game.call.far.tone, "Mabel", far_style)
  draw_tag(edit frame, near_column, near.tone, " you ", near_style)
  if game.aim != near.tone {
    is_doomed = game.noise_in(marker_ticks + 1).jams(game.aim)
    draw_tag(edit frame, aim_column, game.aim, "aim", if is_doomed { alarm } else { strong })
  } else if future[0].jams(near.tone) {
    draw_tag(edit frame, aim_column, near.tone, "×××", alarm)
  }
}

fn draw_scale(edit frame: Frame) {
  frame.put(3, 0, "Hz", faint)
  frame.put(now_column - 1, 0, "now", faint)
  for pitch in 0..pitch_count {
    frame.put(1, row_of(pitch), "{hertz(pitch)}".pad_start(4), faint)
    frame.put(now_column, row_of(pitch), "│", faint)
  }

  frame.put(1, row_of(meeting_tone.pitch), "{hertz(meeting_tone.pitch)}♥", far_style)
}

fn draw_marker(edit frame: Frame, column: Int, is_too_late: Bool) {
  style = if is_too_late { alarm } else { faint }
  caption = if is_too_late { "too late to announce" } else { "announce before the noise gets here" }

  // At its furthest out in the narrowest window, the caption needs the space after the corner.
  gap = if column + 2 + caption.char_count() <= frame.columns { " " } else { "" }
  frame.put(column, 0, "┌{gap}{caption}", style)
  for pitch in 0..pitch_count { frame.put(column, row_of(pitch), "┊", style) }
}

fn draw_noise(edit frame: Frame, future: [Spectrum]) {
  for ticks, spectrum in future {
    for pitch, noise in spectrum.pitches {
      if noise is :clear { continue }
      frame.put(now_column + ticks, row_of(pitch), noise_glyph(noise), noise_style(noise))
    }
  }
}

// Her tag is among the captions, and clear of the marker's.
fn name_aunt(edit frame: Frame, game: Game, ticks_in_sight: Size) {
  for ticks in 0..ticks_in_sight {
    if game.aunt_in(ticks) is none { continue }
    tag = if ticks == 0 { "AUNT IS ON" } else { "AUNT AHEAD" }
    return frame.put(far_column, 0, tag, alarm_tag)
  }
}

// Draws a dotted path as far as the first noise that would jam this tone. The dots scroll with the
// noise, and leave gaps for harmless noise to show through.
fn draw_path(
  edit frame: Frame,
  game: Game,
  future: [Spectrum],
  tone: Tone,
  from: Size,
  glyph: Str,
  style: Style,
) {
  for ticks in from..future.size {
    if future[ticks].jams(tone) { return }
    if (game.call.ticks + ticks) % 2 != 0 { continue }
    for pitch in tone.lowest()..=tone.highest() {
      if threatens_player(future[ticks].pitches[pitch], pitch, game) { continue }
      frame.put(now_column + ticks, row_of(pitch), glyph, style)
    }
  }
}

// Noise that's harmless to one path may jam another tone that the player is on, aims at or has
// announced. They can only dodge it if they can see just where it begins. After a fall-back, a
// signal may also still be crossing on the tone that they've left.
fn threatens_player(noise: Noise, pitch: Pitch, game: Game) -> Bool {
  call = game.call
  near = call.near
  tones: [Tone?; 6] = [
    near.tone,
    game.aim,
    near.asked,
    near.wanted,
    call.outbound?.tone,
    call.inbound?.tone,
  ]
  tones.any(watched => watched is some(tone) and tone.covers(pitch) and spoils(noise, tone.width))
}

// Draws a block that's as tall as the tone, with a name in the middle.
fn draw_tag(edit frame: Frame, column: Int, tone: Tone, name: Str, style: Style) {
  for pitch in tone.lowest()..=tone.highest() {
    text: Text = if pitch == tone.pitch { name } else { " ".repeat(name.char_count()) }
    frame.put(column, row_of(pitch), text, Style { ..style, reverse: true })
  }
}

import ./bands { LineNumber, noise_at }
import ./night { Night }
import ./noise { Noise, quiet }
import ./playing { announce_at, play_ticks, wait_until }
import ./week { week_at }

fn picture(game: Game, columns: Size = 80) -> List<List<Char>> {
  var frame = Frame.new((columns, rows))
  draw(edit frame, game)
  frame.text().lines().map(line => line.pad_end(columns).char_list())
}

fn row_text(game: Game, pitch: Pitch) -> Text { Text.from_chars(picture(game)[row_of(pitch)]) }

test "both modems start side by side on the meeting pitch" {
  expect row_text(Game.dial_single(0), 6).starts_with(" 1800♥ Mabel you    │ ─ ─ ─")
}

test "pitch runs upward" {
  lines = picture(Game.dial_single(0)).map(cells => Text.from_chars(cells))
  expect lines[1].starts_with(" 3000") and lines[13].starts_with("  600")
}

test "each kind of noise has its own color" {
  var frame = Frame.new((250, rows))
  draw(edit frame, Game.dial_single(0))
  (glyph, color) = each(("░", 39), ("▒", 214), ("▓", 196))
  runs = frame.runs().join([]).filter(run => run.text.contains(glyph))
  expect not runs.is_empty() and runs.all(run => run.style.color == :numbered(u8(color)))
}

test "the aim, Mabel and the player each move in turn" {
  var game = Game.dial_single(0)
  game.aim = Tone { pitch: 9, width: :narrow }
  expect row_text(game, 9).starts_with(" 2400            aim│       ┊ • •")
  game.announce()
  play_ticks(edit game, 4)
  expect row_text(game, 9).starts_with(" 2400  Mabel     aim│")
  play_ticks(edit game, 4)
  expect row_text(game, 9).starts_with(" 2400  Mabel you    │")
}

// Reads the picture as a player would, from the legend.
table looks_fatal(glyph: Char, width: tone.Width) -> Bool {
  '▓' | _                => true
  '▒' | :medium or :wide => true
  '░' | :wide            => true
  _   | _                => false
}

test "a signal is garbled just when the picture showed noise about to reach its tone" (
  line: LineNumber,
  aim: Tone,
) {
  var game = Game.dial_single(line)
  for tick in 0..150 {
    game.aim = aim
    if tick == 10 { game.announce() }
    game.aim = game.aim.raised()
    cells = picture(game)
    before = game.call.outbound
    game.tick()
    if before is some(sent) and not sent.is_garbled and game.call.outbound is some(after) {
      pitches = List.filled_by(2 * sent.tone.width.reach + 1, i => sent.tone.lowest() + i)
      expect after.is_garbled == pitches.any(pitch => {
        looks_fatal(cells[row_of(pitch)][now_column + 1], sent.tone.width)
      })
    }
  }
}

type Lull = Int where 0 <= it <= 60
type Columns = Int where 72 <= it <= 250

// A moment in a call, after these moves, with the player aiming at another tone.
data Scene { line: LineNumber, moves: List<(Lull, Tone)>, lull: Lull, aim: Tone, columns: Columns }

fn Scene.game(self) -> Game {
  var game = Game.dial_single(@line)
  for (lull, tone) in @moves {
    play_ticks(edit game, lull)
    game.aim = tone
    game.announce()
  }

  play_ticks(edit game, @lull)
  game.aim = @aim
  game
}

// The noise on the tick that a column stands for. game.tests checks that it's what strikes then.
fn noise_under(game: Game, column: Int) -> Spectrum {
  noise_at(game.line, game.call.ticks + column - now_column)
}

table looks_like(glyph: Char) -> Noise {
  '░'  => :hiss
  '▒'  => :hum
  '▓'  => :crackle
  else => :clear
}

test "each column shows the noise of its own tick, except under a path's dots" (scene: Scene) {
  game = scene.game()
  cells = picture(game, scene.columns)
  for column in now_column..scene.columns {
    for pitch, noise in noise_under(game, column).pitches {
      glyph = cells[row_of(pitch)][column]
      expect looks_like(glyph) == noise or (glyph is '─' | '•' and column > now_column)
    }
  }
}

// Whether this cell's noise would jam the tone that the player is on, aims at or has announced,
// or a signal that's crossing.
fn is_a_threat(game: Game, column: Int, pitch: Pitch) -> Bool {
  near = game.call.near
  own = [near.tone, game.aim, near.asked else near.tone, near.wanted else near.tone]
  crossing = [game.call.outbound?.tone else near.tone, game.call.inbound?.tone else near.tone]
  (own[..] + crossing[..]).any(tone => {
    tone.covers(pitch) and noise.spoils(noise_under(game, column).pitches[pitch], tone.width)
  })
}

test "no dot hides noise that would jam one of the player's tones" (scene: Scene) {
  game = scene.game()
  cells = picture(game, scene.columns)
  for column in now_column..scene.columns {
    for pitch, noise in noise_under(game, column).pitches {
      if is_a_threat(game, column, pitch) {
        expect looks_like(cells[row_of(pitch)][column]) == noise
      }
    }
  }
}

test "the aim's path doesn't hide the hum that's about to jam a wider tone" {
  var game = Game.dial_single(0)
  game.aim = Tone { pitch: 6, width: :medium }
  game.announce()
  play_ticks(edit game, 8)
  game.aim = Tone { pitch: 7, width: :narrow }
  expect row_text(game, 7).contains("• • • ▒▒▒▒▒▒▒▒▒▒▒▒▒▒▒▒▒▒▒▒")
}

test "on line 9617, the path doesn't hide the hum that garbles a piece on the tone just left" {
  left = Tone { pitch: 7, width: :medium }
  var game = Game.dial_single(9617)
  announce_at(edit game, 1s, left)
  game.aim = left.raised()
  wait_until(edit game, 5.9s)
  expect game.call.near.tone == meeting_tone and game.call.outbound?.tone == left
  expect picture(game)[row_of(6)][now_column + 1] == '▒'
}

// The cells that a tone's path should have dots in, if it starts this many ticks from now.
fn path(game: Game, tone: Tone, from: Int, columns: Int) -> List<(Int, Int)> {
  var dots = List<(Int, Int)>()
  for column in now_column + from..columns {
    if noise_under(game, column).jams(tone) { break }
    if (game.call.ticks + column - now_column) % 2 == 1 { continue }
    for pitch in 0..pitch_count {
      if tone.covers(pitch) { dots.push((column, pitch)) }
    }
  }

  dots
}

test "a path covers its tone, and stops at the first noise that jams it" (scene: Scene) {
  game = scene.game()
  cells = picture(game, scene.columns)
  own = path(game, game.call.near.tone, 1, scene.columns)
  from = marker(game) + 1
  aimed = if game.aim == game.call.near.tone {
    []
  } else {
    path(game, game.aim, from, scene.columns)
  }

  for column in now_column..scene.columns {
    for pitch in 0..pitch_count {
      glyph = cells[row_of(pitch)][column]
      if is_a_threat(game, column, pitch) {
        expect glyph is not '─' | '•'
      } else if aimed.has((column, pitch)) {
        expect glyph == '•'
      } else if own.has((column, pitch)) {
        expect glyph == '─'
      } else {
        expect glyph is not '─' | '•'
      }
    }
  }
}

// The pitches whose rows are highlighted in this column.
fn tagged(game: Game, column: Int) -> List<Int> {
  var frame = Frame.new((80, rows))
  draw(edit frame, game)
  lines = frame.runs()
  List.filled_by(pitch_count, pitch => pitch).filter(pitch => {
    styles = lines[row_of(pitch)].flat_map(run => List.filled(run.text.char_count(), run.style))
    styles[column].reverse
  })
}

test "a tag is as tall as its tone" {
  (width, pitches) =
    each((tone.Width.narrow, List.filled(1, 9)), (:medium, [8, 9, 10]), (:wide, [7, 8, 9, 10, 11]))
  var game = Game.dial_single(0)
  game.aim = Tone { pitch: 9, width }
  expect tagged(game, aim_column) == pitches and tagged(game, far_column) == [6]
  game.announce()
  play_ticks(edit game, 4)
  expect tagged(game, far_column) == pitches and tagged(game, near_column) == [6]
  play_ticks(edit game, 4)
  expect tagged(game, near_column) == pitches and tagged(game, aim_column) == []
}

test "the dotted line is the last tick that a dodge announced now needs to be clear" {
  cells = picture(Game.dial_single(0))
  expect cells[0][now_column + 8] == '┌' and cells[row_of(0)][now_column + 8] == '┊'
}

test "a tone that's being jammed is crossed out" (scene: Scene) {
  var game = scene.game()
  tone = game.call.near.tone
  game.aim = tone
  expect row_text(game, tone.pitch).contains("×××") == noise_under(game, now_column).jams(tone)
}

fn aim_color(game: Game) -> tui.Color? {
  var frame = Frame.new((80, rows))
  draw(edit frame, game)
  frame.runs()[row_of(game.aim.pitch)].first_where(run => run.text.contains("aim"))?.style.color
}

test "the aim turns red if the move would land in noise" {
  var game = Game.dial_single(1)
  play_ticks(edit game, 50)
  game.aim = Tone { pitch: 10, width: :narrow }
  expect aim_color(game) == alarm.color
  game.aim = Tone { pitch: 2, width: :narrow }
  expect aim_color(game) == :usual
}

test "the aim is red just when noise jams its first tick of carrying letters" (scene: Scene) {
  game = scene.game()
  if game.aim != game.call.near.tone {
    landing = noise_under(game, now_column + marker(game) + 1)
    expect (aim_color(game) == alarm.color) == landing.jams(game.aim)
  }
}

// How many columns right of now the marker stands. Noise may cover its dots, but not its top.
fn marker(game: Game, columns: Size = 80) -> Int {
  (picture(game, columns)[0].find('┌') else panic("there's no marker")) - now_column
}

fn caption(game: Game, columns: Size = 80) -> Text {
  Text.from_chars(picture(game, columns)[0][now_column + marker(game, columns) + 1..]).trim()
}

const usual_caption = "announce before the noise gets here"
const late_caption = "too late to announce"

test "on line 0, the marker moves out to the crackle that would spoil a second dodge" {
  first = meeting_tone.raised()
  var game = Game.dial_single(0)
  announce_at(edit game, 55.2s, first)
  wait_until(edit game, 55.5s)
  expect marker(game) == 8

  game.aim = first.raised()
  expect marker(game) == 13 and caption(game) == usual_caption
  expect picture(game)[row_of(first.pitch)].find('▓') == now_column + 13

  wait_until(edit game, 56s)
  expect game.call.near.tone == first and game.call.far.tone == first and marker(game) == 8
}

test "on line 8117, the marker warns from when the countdown is too short until Mabel is due back" {
  var game = Game.dial_single(8117)
  announce_at(edit game, 0s, Tone { pitch: 6, width: :medium })
  wait_until(edit game, 6.5s)
  expect caption(game) == usual_caption
  wait_until(edit game, 6.6s)
  expect caption(game) == late_caption

  announce_at(edit game, 6.7s, Tone { pitch: 7, width: :medium })
  while game.call.time() <= 9.2s {
    expect caption(game) == late_caption
    game.tick()
  }

  expect caption(game) == usual_caption
}

test "on line 0, the marker gives no warning while a take-back waits on the meeting tone" {
  var game = Game.dial_single(0)
  announce_at(edit game, 14.3s, meeting_tone.raised())
  expect caption(game) == usual_caption
  announce_at(edit game, 14.4s, meeting_tone)
  while game.call.time() <= 15.9s {
    expect caption(game) == usual_caption
    game.tick()
  }
}

type Moves = List<(Lull, Tone)> where it.size <= 6

// The game after every tick and announcement, with the player always aiming at their next move.
fn moments(line: LineNumber, moves: Moves) -> List<Game> {
  var game = Game.dial_single(line), seen = List<Game>()
  play_ticks(edit game, bands.opening_ticks)
  for (lull, tone) in moves {
    game.aim = tone
    seen.push(game)
    for _ in 0..lull {
      game.tick()
      seen.push(game)
    }

    game.announce()
  }

  seen
}

test "with no warning and no noise up to the marker, a new move has both modems there by then" (
  line: LineNumber,
  moves: Moves,
) {
  for game in moments(line, moves) {
    near = game.call.near
    if game.aim == (near.wanted else near.tone) or caption(game) != usual_caption { continue }
    ahead = List.filled_by(marker(game), i => noise_under(game, now_column + 1 + i))
    if ahead.any(noise => noise.jams(near.tone) or noise.jams(near.asked else near.tone)) {
      continue
    }

    var trial = copy game
    trial.announce()
    play_ticks(edit trial, ahead.size)
    expect trial.call.near.tone == game.aim and trial.call.far.tone == game.aim
  }
}

// Announces a tone that's not in use, and plays on a quiet line until its first round trip is over.
fn would_miss(game: Game) -> Bool {
  var call = copy game.call
  used: [Tone?; 5] = [
    meeting_tone,
    call.near.tone,
    call.far.tone,
    call.near.asked,
    call.near.wanted,
  ]
  fresh = List
    .filled_by(pitch_count, pitch => Tone { pitch, width: :narrow })
    .filter(tone => not used.has(tone))[0]
  call.ask_for(fresh)
  while call.near.asked != fresh {
    if call.near.wanted is none { return true }
    call.tick(quiet)
  }

  for _ in 0..8 { call.tick(quiet) }
  call.near.tone != fresh or call.far.tone != fresh
}

test "whatever the aim, the marker warns just when a move would miss even on a quiet line" (
  line: LineNumber,
  moves: Moves,
) {
  for game in moments(line, moves) {
    expect caption(game, 72) == if would_miss(game) { late_caption } else { usual_caption }
  }
}

test "the marker stands out by the wait, unless the aim is the move that's outstanding" {
  announced = meeting_tone.raised()
  ticks = each(0..8)
  (aim, expected) =
    each((announced, 8), (meeting_tone, 16 - ticks), (announced.raised(), 16 - ticks))
  var game = Game.dial_single(0)
  announce_at(edit game, 1s, announced)
  wait_until(edit game, 1s + 100ms * ticks)
  game.aim = aim
  expect marker(game, 72) == expected and caption(game, 72) == usual_caption
  expect picture(game)[row_of(0)].find('┊') == now_column + expected
}

test "on line 0, the aim's tag looks past the marker when that has moved out" {
  var game = Game.dial_single(0)
  announce_at(edit game, 55.2s, meeting_tone.raised().raised())
  wait_until(edit game, 55.5s)
  game.aim = meeting_tone.raised()
  expect not game.noise_in(9).jams(game.aim) and aim_color(game) == alarm.color
}

test "the marker and its caption turn red with the warning" {
  (time, style) = each((6.5s, faint), (6.6s, alarm))
  var game = Game.dial_single(8117), frame = Frame.new((72, rows))
  announce_at(edit game, 0s, Tone { pitch: 6, width: :medium })
  wait_until(edit game, time)
  draw(edit frame, game)
  for part in ["┌", caption(game), "┊"] {
    runs = frame.runs().join([]).filter(run => run.text.contains(part))
    expect not runs.is_empty() and runs.all(run => run.style == style)
  }
}

test "no dot hides noise that would jam a signal on a tone that the player has left" (
  line: LineNumber,
  moves: Moves,
) {
  for game in moments(line, moves) {
    tones: List<Tone?> = [game.call.outbound?.tone, game.call.inbound?.tone]
    if tones.all(tone => tone is none or tone == game.call.near.tone) { continue }
    cells = picture(game)
    for column in now_column..80 {
      for pitch, noise in noise_under(game, column).pitches {
        if is_a_threat(game, column, pitch) {
          expect looks_like(cells[row_of(pitch)][column]) == noise
        }
      }
    }
  }
}

test "the aunt is named from when she scrolls into the picture until she hangs up" {
  var game = Game.dial_in_week(week_at(:tuesday))
  for tick in 0..260 {
    captions = Text.from_chars(picture(game, 72)[0])
    expect captions.contains("AUNT AHEAD") == (149 <= tick < 200)
    expect captions.contains("AUNT IS ON") == (200 <= tick < 240)
    game.tick()
  }
}

test "in a week, the picture has the noise that strikes, and the marker's whole caption" (
  night: Night,
  line: LineNumber,
  aim: Tone,
) {
  var game = Game.dial_in_week(week_at(night, line))
  announce_at(edit game, 1s, aim)
  var call = copy game.call
  for _ in 0..5 {
    cells = picture(game, 72)
    expect Text.from_chars(cells[0]).contains(" now ")
    expect caption(game, 72) == if would_miss(game) { late_caption } else { usual_caption }

    // A second call is played on the noise that the picture shows, and has to go the same way.
    for column in now_column + 1..72 {
      if game.phase is not :live { return }
      var shown = quiet
      for pitch in 0..pitch_count {
        shown.pitches[pitch] = looks_like(cells[row_of(pitch)][column])
      }

      game.tick()
      call.tick(shown)
      expect game.call.outbound == call.outbound and game.call.inbound == call.inbound
      if game.aunt_in(0) is some(voice) { expect shown == voice }
    }
  }
}

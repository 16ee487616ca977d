import ./bands { LineNumber }

fn picture(game: Game) -> List<List<Char>> {
  var frame = Frame.new((80, rows))
  draw(edit frame, game)
  frame.text().lines().map(line => line.pad_end(80).char_list())
}

fn row_text(game: Game, pitch: Pitch) -> Text { Text.from_chars(picture(game)[row_of(pitch)]) }

test "both modems start side by side on the meeting pitch" {
  expect row_text(Game.new(0), 6).starts_with(" 1800♥ Mabel you    │ ─ ─ ─")
}

test "the aim, Mabel and the player each move in turn" {
  var game = Game.new(0)
  game.aim = Tone { pitch: 9, width: :narrow }
  expect row_text(game, 9).starts_with(" 2400            aim│       ┊ • •")
  game.announce()
  for _ in 0..4 { game.tick() }
  expect row_text(game, 9).starts_with(" 2400  Mabel     aim│")
  for _ in 0..4 { game.tick() }
  expect row_text(game, 9).starts_with(" 2400  Mabel you    │")
}

// Reads the picture as a player would, from the legend.
table looks_fatal(glyph: Char, width: tone.Width) -> Bool {
  '▓' | _                => true
  '▒' | :medium or :wide => true
  '░' | :wide            => true
  _   | _                => false
}

test "a signal is garbled just when the picture showed noise about to reach its tone" (
  line: LineNumber,
  aim: Tone,
) {
  var game = Game.new(line)
  for tick in 0..150 {
    game.aim = aim
    if tick == 10 { game.announce() }
    game.aim = game.aim.raised()
    cells = picture(game)
    before = game.call.outbound
    game.tick()
    if before is some(sent) and not sent.is_garbled and game.call.outbound is some(after) {
      pitches = List.filled_by(2 * sent.tone.width.reach + 1, i => sent.tone.lowest() + i)
      expect after.is_garbled == pitches.any(pitch => {
        looks_fatal(cells[row_of(pitch)][now_column + 1], sent.tone.width)
      })
    }
  }
}

fn aim_color(game: Game) -> tui.Color? {
  var frame = Frame.new((80, rows))
  draw(edit frame, game)
  frame.runs()[row_of(game.aim.pitch)].first_where(run => run.text.contains("aim"))?.style.color
}

test "the aim turns red if the move would land in noise" {
  var game = Game.new(1)
  for _ in 0..50 { game.tick() }
  game.aim = Tone { pitch: 10, width: :narrow }
  expect aim_color(game) == alarm.color
  game.aim = Tone { pitch: 2, width: :narrow }
  expect aim_color(game) == :usual
}

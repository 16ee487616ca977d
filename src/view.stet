// What the screen shows, and what each key does.
import extra/term_ui as ui
import extra/tui { Key, Run }
import ./app { App }
import ./game { Game }
import ./link
import ./noise { Noise }
import ./output
import ./palette {
  alarm, alarm_tag, faint, far_style, near_style, noise_glyph, noise_style, strong,
}
import ./protocol { tick_length }
import ./report
import ./save
import ./scope
import ./week { Week }
import ./week_view

const min_columns = 72
const min_rows = 22

const instructions: List<Text> = [
  "You are Walter, a modem, with a love letter for Mabel and a terrible line to send it down. "
    + "The noise scrolls in from the right.",
  "Aim your tone with ↑ and ↓. Widen it with → to carry more letters, or narrow it with ← to "
    + "slip through faint noise. Then press Space to announce the move.",
  "The request and her answer both use the tone that you're leaving, so ask early. If the answer "
    + "is lost, she moves and you don't, and you're left screeching until you both go back to "
    + "the meeting pitch, ♥.",
]

// This runs again after every key or timer, so the app is changed only inside a handler.
pub fn show(edit app: App) {
  // Every screen leaves this corner free, beside its keys.
  if app.unsaved is not none {
    ui.overlay(:bottom_right, () => ui.label("NOT SAVED", style: alarm_tag))
  }

  if app.between_calls is some(week) { return week_screen(edit app, week) }
  match app.game.phase {
    :undialed => title_screen(edit app)
    :live | :paused => ui.with_size((columns, rows) => {
      if has_room(columns, rows) { call_screen(edit app) } else { too_small(edit app) }
    })
    :delivered | :hung_up | :cut_off => ending_screen(edit app)
  }
}

fn has_room(columns: Size, rows: Size) -> Bool { columns >= min_columns and rows >= min_rows }

fn title_screen(edit app: App) {
  ui.spacer()
  ui.column(gap: 1, padding: (3, 0), () => {
    ui.label("S T A Y   O N   T H E   L I N E", style: far_style, align: :center)
    logo: List<Run> = [
      Run { text: "[ WALTER •••• ]", style: near_style },
      Run { text: "~~~~", style: faint },
      Run { text: "░░░", style: noise_style(:hiss) },
      Run { text: "~~~ ♥ ~~~", style: far_style },
      Run { text: "▓▓▓", style: noise_style(:crackle) },
      Run { text: "~~~~", style: faint },
      Run { text: "[ •••• MABEL ]", style: far_style },
    ]

    ui.styled_text(logo, align: :center)
    if app.unopened is some(problem) {
      why_no_week(problem)
    } else {
      for paragraph in instructions { ui.text(paragraph) }
    }

    legend()
    if app.game.own_letter is some(letter) {
      count = letter.size.with_noun("letter")
      ui.text("Your own letter will be sent. It has {count}.", style: strong, align: :center)
    }
  })

  ui.spacer()
  key_help([("Space", "dial line {app.game.line}"), ("w", "a week of calls"), ("q", "quit")])
  if is_any_pressed([:char(' '), :enter]) { app.game.resume() }
  if is_pressed(:char('w')) { app.open_week() }
  if is_pressed(:char('q')) { ui.quit() }
}

fn why_no_week(problem: save.Problem) {
  match problem.cause {
    :file => {
      ui.text("The save can't be read, and has been left as it is.", style: alarm)
      ui.text(problem.message)
      ui.text("To play a week, mend or remove it, and press w again.")
    }
    :link_out => {
      ui.text("The save is a link that the game can't follow.", style: alarm)
      ui.text(problem.message)
      ui.text("You can link the whole folder instead, and press w again.")
    }
    :another_copy => {
      ui.text("The week is open in another copy of the game.", style: alarm)
      ui.text("To play it here, quit that copy, and press w again.")
    }
  }
}

fn week_screen(edit app: App, week: Week) {
  week_view.summary(week)
  if app.unsaved is some(unsaved) {
    ui.column(padding: (3, 0), () => {
      ui.text("Saving failed, but you can play on. {unsaved.problem.message}", style: alarm)
    })
  }

  action = if week.standing() is :open { "dial" } else { "set up a new week" }
  key_help([("Space", action), ("q", "quit")])
  if is_any_pressed([:char(' '), :enter]) { app.go_on() }
  if is_pressed(:char('q')) { ui.quit() }
}

// The player can't dodge noise that isn't on the screen, so the call goes on hold.
fn too_small(edit app: App) {
  ui.text("The call is on hold until the window is at least {min_columns} by {min_rows}.")
  if app.game.phase is :live and ui.every("hold", tick_length) { app.game.pause() }
  if is_pressed(:char('q')) { app.hang_up() }
}

fn call_screen(edit app: App) {
  is_paused = app.game.phase is :paused
  if is_paused {
    // The keys come first, since they have to be listened for in the frame that outlasts a stall.
    if is_any_pressed([:char('p'), :char(' '), :enter]) and output.flow() is not :stalled {
      app.game.resume()
    }
  } else {
    if ui.every("tick", tick_length) { app.tick(output.flow()) }
    if is_pressed(:char('p')) { app.game.pause() }
    steer(edit app.game)
  }

  if is_pressed(:char('q')) { app.hang_up() }

  game = app.game
  header(game)
  ui.canvas(height: :fixed(scope.rows), (edit frame) => scope.draw(edit frame, game))
  legend()
  ui.canvas(height: :fixed(1), (edit frame) => link.draw_wire(edit frame, game.call))
  if is_paused {
    ui.label("ON HOLD. Press p to go on.", style: strong, align: :center)
  } else {
    ui.styled_text([link.status(game.call, game.aim)], align: :center)
  }

  letter_so_far(game)
  key_help([
    ("↑↓", "aim"),
    ("←→", "width"),
    ("Space", "announce"),
    ("p", "pause"),
    ("q", "hang up"),
  ])
}

// No key that's used to steer does anything here, since the call may end in the middle of a dodge.
fn ending_screen(edit app: App) {
  ui.with_size((columns, rows) => {
    if has_room(columns, rows) {
      full_ending(app.game, columns, rows)
    } else {
      short_ending(app.game)
    }
  })

  if app.game.dialed is none {
    if is_pressed(:char('r')) { app.game = app.game.redialed() }
    if is_pressed(:char('n')) { app.game = app.game.on_next_line() }
  } else if is_pressed(:char('n')) {
    app.back_to_week()
  }

  if is_pressed(:char('q')) { ui.quit() }
}

fn full_ending(game: Game, columns: Size, rows: Size) {
  header(game)
  ui.column(height: :fill, gap: 1, padding: (1, 1), () => {
    ui.label(report.outcome(game), style: strong, align: :center)
    if ending_fits(game, columns, rows) { whole_text(game) } else { end_of_text(game) }
    ui.text(spoken_answer(game), style: far_style, align: :center)
    if report.comparison(game) is some(comparison) { ui.label(comparison, align: :center) }
  })

  if game.dialed is none {
    key_help([("r", "redial this line"), ("n", "try the next line"), ("q", "quit")])
  } else {
    key_help([("n", "back to the week"), ("q", "quit")])
  }
}

fn spoken_answer(game: Game) -> Text { "Mabel: \"{report.answer(game)}\"" }

// Whether `full_ending` has room for all that arrived. The player's own letter may be too long.
fn ending_fits(game: Game, columns: Size, rows: Size) -> Bool {
  // The header, the outcome, the panel's two borders, the keys and four blank rows.
  fixed_rows = 9
  comparison_rows = if report.comparison(game) is none { 0 } else { 2 }

  // Each side has a margin, and the panel adds a border and padding.
  answer_rows = row_count(spoken_answer(game), columns - 2)
  text_rows = row_count(game.received_text(), columns - 6)
  fixed_rows + comparison_rows + answer_rows + text_rows <= rows
}

fn row_count(text: Str, columns: Size) -> Size { tui.wrap([Run { text }], columns).size }

fn whole_text(game: Game) {
  ui.panel("What Mabel received", padding: (1, 0), border_style: far_style, () => {
    ui.text(game.received_text())
  })
}

// The last piece ends the call as it arrives, so the end is the part that nobody has read yet.
fn end_of_text(game: Game) {
  ui.column(() => {
    title = "The end of what Mabel received"
    ui.panel(title, height: :fill, padding: (1, 0), border_style: far_style, () => {
      last_rows([Run { text: game.received_text() }])
    })

    ui.label("To read it all, enlarge the window, or press q to quit and print it.", align: :center)
  })
}

fn short_ending(game: Game) {
  ui.text(report.outcome(game), style: strong)
  if game.week() is some(week) { week_view.credit(week) }
  ui.text(
    "To read what Mabel received, make the window at least {min_columns} by {min_rows}, or press q "
      + "to quit and print it."
  )
}

fn steer(edit game: Game) {
  if is_any_pressed([:up, :char('w')]) { game.aim = game.aim.raised() }
  if is_any_pressed([:down, :char('s')]) { game.aim = game.aim.lowered() }
  if is_any_pressed([:left, :char('a')]) { game.aim = game.aim.narrowed() }
  if is_any_pressed([:right, :char('d')]) { game.aim = game.aim.widened() }
  if is_any_pressed([:char(' '), :enter]) { game.announce() }
}

// A capital counts as its small letter, since Caps Lock may be on.
fn is_pressed(key: Key) -> Bool {
  ui.is_pressed(key) or (key is :char(char) and ui.is_pressed(:char(char.upper_ascii())))
}

fn is_any_pressed(keys: [Key]) -> Bool { keys.any(key => is_pressed(key)) }

fn header(game: Game) {
  ui.row(gap: 2, padding: (1, 0), () => {
    title: Text = if game.night() is some(night) { night.title } else { "STAY ON THE LINE" }
    ui.label(title, style: far_style)
    ui.label("line {game.line}", style: faint)
    ui.spacer()
    ui.label("{game.call.far.received.size} of {game.call.near.letter.size} letters")
    ui.label(report.stopwatch(game.call.time()), style: strong)
    if game.week() is some(week) { week_view.credit(week) }
  })
}

fn legend() {
  entries = [(Noise.hiss, "a wide tone"), (:hum, "medium too"), (:crackle, "them all")]
  ui.row(
    gap: 2,
    padding: (1, 0),
    () => for (noise, victims) in entries {
      ui.styled_text([
        Run { text: noise_glyph(noise).repeat(2), style: noise_style(noise) },
        Run { text: " jams {victims}", style: faint },
      ])
    },
  )
}

fn letter_so_far(game: Game) {
  ui.panel("What Mabel has received", height: :fill, padding: (1, 0), border_style: faint, () => {
    last_rows([Run { text: game.received_text() }, Run { text: "▌", style: far_style }])
  })
}

// Shows as much of the end of a text as there's room for.
fn last_rows(runs: [Run]) {
  ui.canvas((edit frame) => {
    rows = tui.wrap(runs, frame.columns)
    for index, row in rows.last_items(frame.rows) { frame.put_row(0, index, row) }
  })
}

fn key_help(keys: [(Str, Str)]) {
  ui.row(
    gap: 3,
    padding: (1, 0),
    () => for (key, action) in keys {
      ui.styled_text([Run { text: key, style: strong }, Run { text: " {action}" }])
    },
  )
}

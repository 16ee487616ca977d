// The title screen and its keys.
import extra/term_ui as ui
import extra/tui { Run }
import ./app { App }
import ./keys { is_any_pressed, is_pressed, key_help }
import ./palette { alarm, faint, far_style, near_style, noise_style, strong }
import ./save_file { Problem }
import ./widgets { legend }

const instructions: List<Text> = [
  "You are Walter, a modem, with a love letter for Mabel and a terrible line to send it down. "
    + "The noise scrolls in from the right.",
  "Aim your tone with ↑ and ↓. Widen it with → to carry more letters, or narrow it with ← to "
    + "slip through faint noise. Then press Space to announce the move.",
  "The request and her answer both use the tone that you're leaving, so ask early. If the answer "
    + "is lost, she moves and you don't, and you're left screeching until you both go back to "
    + "the meeting pitch, ♥.",
]

pub fn show(edit app: App, unopened: Problem?) {
  ui.spacer()
  ui.column(gap: 1, padding: (3, 0), () => {
    ui.label("S T A Y   O N   T H E   L I N E", style: far_style, align: :center)
    logo: List<Run> = [
      Run { text: "[ WALTER •••• ]", style: near_style },
      Run { text: "~~~~", style: faint },
      Run { text: "░░░", style: noise_style(:hiss) },
      Run { text: "~~~ ♥ ~~~", style: far_style },
      Run { text: "▓▓▓", style: noise_style(:crackle) },
      Run { text: "~~~~", style: faint },
      Run { text: "[ •••• MABEL ]", style: far_style },
    ]

    ui.styled_text(logo, align: :center)
    if unopened is some(problem) {
      why_no_week(problem)
    } else {
      for paragraph in instructions { ui.text(paragraph) }
    }

    legend()
    if app.own_letter is some(letter) {
      count = letter.size.with_noun("letter")
      ui.text("Your own letter will be sent. It has {count}.", style: strong, align: :center)
    }
  })

  ui.spacer()
  key_help([("Space", "dial line {app.first_line}"), ("w", "a week of calls"), ("q", "quit")])
  if is_any_pressed([:char(' '), :enter]) { app.dial_single() }
  if is_pressed(:char('w')) { app.open_week() }
  if is_pressed(:char('q')) { ui.quit() }
}

fn why_no_week(problem: Problem) {
  match problem.cause {
    :inaccessible | :damaged => {
      ui.text("The save can't be read, and has been left as it is.", style: alarm)
      ui.text(problem.message)
      ui.text("To play a week, mend or remove it, and press w again.")
    }
    :link_out => {
      ui.text("The save is a link that the game can't follow.", style: alarm)
      ui.text(problem.message)
      ui.text("You can link the whole folder instead, and press w again.")
    }
    :another_copy => {
      ui.text("The week is open in another copy of the game.", style: alarm)
      ui.text("To play it here, quit that copy, and press w again.")
    }
  }
}

// Plays the start of a call, and of a week, in the built program, PROGRAM, on a terminal of its
// own, and checks what it draws.
import exec
import net
import settings
import tasks
import extra/tui

// Plays the program's output on `screen`, which is a terminal emulator, until `text` shows in a
// row that begins with `margin`.
fn wait_for(terminal: net.Conn, edit screen: tui.Pane, text: Str, margin: Str = "") {
  while not screen.frame(0)
      .text()
      .lines()
      .any(row => row.starts_with(margin) and row.contains(text)) {
    output = tasks.limit_waits(10s, () => terminal.next()) catch _ { none }
    _ = screen.push(output else panic("it didn't show {text}, but {screen.frame(0).text()}"))
  }
}

// Its home is the script's own empty folder.
fn start() -> exec.Child {
  program = settings.program("PROGRAM") else panic("PROGRAM isn't set")
  options = exec.Start {
    input: :terminal,
    output: :terminal,
    rows: 24,
    columns: 80,
    settings: [exec.EnvVar { name: "HOME", value: "." }],
    input_permit: exec.any_input(),
  }

  :started(child) = exec.start(program, options) else panic("it didn't start")
  child
}

fn play_a_single_call() {
  child = start()
  terminal = Exec.stream(child, :input) else panic("it has no terminal")
  var screen = tui.Pane.new(80, 24, 0)
  wait_for(terminal, edit screen, "dial line")

  // Dial, and announce a wide tone while the line is still quiet.
  terminal.add(" \x1b[C\x1b[C ".bytes)
  wait_for(terminal, edit screen, "Sending on 1800 Hz wide")

  // The greeting shows on the wire first, so look for it inside the panel of received text.
  wait_for(terminal, edit screen, " Mabel, ", margin: "│")
  terminal.add("q".bytes)
  wait_for(terminal, edit screen, "You hung up")
  terminal.add("q".bytes)

  // Read to the end, since it can't end while the terminal's buffer is full.
  while tasks.limit_waits(10s, () => terminal.next()) is some(output) { _ = screen.push(output) }
  if not exec.wait_for_end(child) is :exited(0) { panic("it didn't end cleanly") }
  left_behind = screen.frame(0).text()
  if not (left_behind.contains(" Mabel, ") and left_behind.contains("You hung up after")) {
    panic("it didn't leave the text and the time on the terminal, but {left_behind}")
  }
}

fn close_the_terminal_in_a_weeks_call() {
  child = start()
  terminal = Exec.stream(child, :input) else panic("it has no terminal")
  var screen = tui.Pane.new(80, 24, 0)
  wait_for(terminal, edit screen, "dial line")
  terminal.add("w ".bytes)
  wait_for(terminal, edit screen, "Dear", margin: "│")
  terminal.add("p".bytes)
  wait_for(terminal, edit screen, "ON HOLD")
  header = screen.frame(0).text().lines()[0].words().map(word => "{word}")
  [_, _, _, letters, _, _, _, time, _, credit] = header else panic("the header is {header}")

  next_child = start()
  next_terminal = Exec.stream(next_child, :input) else panic("it has no terminal")
  screen = tui.Pane.new(80, 24, 0)
  wait_for(next_terminal, edit screen, "dial line")
  next_terminal.add("w".bytes)
  wait_for(next_terminal, edit screen, "open in another copy")

  _ = terminal.into_owner()  // Dropping it closes it.
  _ = exec.wait_for_end(child)
  next_terminal.add("w".bytes)
  wait_for(next_terminal, edit screen, " {letters} of 575 letters   {time}")
  wait_for(next_terminal, edit screen, "Credit {credit}")
  _ = take next_child
}

fn main() {
  play_a_single_call()
  close_the_terminal_in_a_weeks_call()
}

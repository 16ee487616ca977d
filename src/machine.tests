// Helpers that run copies of the real program on a simulated machine, which has a home folder.
import json
import sim
import server/scenarios { HostProcess, read_file, start_command }
import ./bands { LineNumber }
import ./main
import ./screen_text { emulated_screen, has_words }
import ./week { Week }

pub const open_elsewhere = "The week is open in another copy of the game."

pub fn on_machine(scene: fn()) {
  // The keys are timed to the tick, so the disk takes no time unless a test slows it down.
  run_as_written()
  sim.set_max_delay(0ms)
  scenarios.run(main.main, autostart: false, settings: ["HOME=/home/walter"], scene)
}

pub fn shows(program: HostProcess, words: Str) -> Bool {
  has_words(emulated_screen(program.terminal_output()), words)
}

// Expects the screen to show these words, however they're spaced.
pub fn see(program: HostProcess, words: Str) { expect shows(program, words) }

// It looks a little after that time, so that no key coincides with a tick.
pub fn press(program: HostProcess, keys: Str, expected: Str, after: Duration = 0s) {
  program.type_text(keys)
  scenarios.wait(after + 20ms)
  see(program, expected)
}

pub fn open_week(line: LineNumber, expected: Str) -> HostProcess {
  program = start_command("--line {line}", has_terminal: true)
  press(program, "", "dial line {line}")
  press(program, "w", expected)
  program
}

pub fn quit(program: HostProcess) {
  program.type_text("q")
  expect program.wait_for_exit(5s) == 0
}

pub fn week_in(file: Str) -> Week? { read_file(file).map(text => json.decode_saved<Week>(text)) }

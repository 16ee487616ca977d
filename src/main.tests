// These tests run the real main on a fake terminal. Time is simulated, so waiting takes no time.
import clock { FakeRandom }
import sockets { FakeSignals }
import system { FakeEnv, FakeLog, FakeStdin, FakeStdout }
import unix { FakeTerminal }
import ./letters
import ./screen_text { emulated_screen }

with Env = FakeEnv.new(),
  Log = FakeLog.new(),
  Signals = FakeSignals.new(),
  Stdin = FakeStdin { input: [], stays_open: true },
  Stdout, Console = FakeStdout.new(),
  Terminal = FakeTerminal.new()

test "q quits, and the terminal is put back" {
  // If the q were lost, the program would rightly keep running.
  run_as_written()
  Stdin.after(1s, " ")
  Stdin.after(2s, "qq")
  expect main() == 0 and Terminal.mode is :normal
  expect Stdout.out.contains("STAY ON THE LINE")
}

test "Ctrl-C isn't a success" {
  run_as_written()
  Stdin.after(1s, "\x03")
  expect main() == 130
}

test "the terminal is put back after SIGTERM" {
  run_as_written()  // If the signal were lost, the program would rightly keep running.
  Signals.after(1s, :term)
  _ = main()
  expect Terminal.mode is :normal and Signals.exit_signal == :term
}

test "however the program is left, it prints the text that arrived and the time" {
  run_as_written()
  Env.arguments = ["--line", "0"]
  Stdin.after(1s, " ")
  match each(0..3) {
    0 => Stdin.after(3050ms, "qq")
    1 => Stdin.after(3050ms, "\x03")
    else => Signals.after(3050ms, :term)
  }

  _ = main()
  expect Stdout.out.ends_with(
    "Dearest \nYou hung up after 0:02.0, with 8 of 575 letters delivered.\n"
  )
}

test "quitting before dialing reports no call" {
  run_as_written()
  Stdin.after(5s, "q")
  expect main() == 0 and not Stdout.out.contains("letters delivered")
}

test "a line number that's out of range is refused" {
  Env.arguments = ["--line", each("10000", "-1", "x")]
  Stdin.after(1s, "\x03")
  expect main() == 2
}

test "it says so if there's no terminal" {
  Terminal.attached = false
  expect main() == 1 and Log.lines.any(line => line.contains("can't use the terminal"))
}

test "a whole call ends with the whole letter" {
  set_time_limit(120s)
  run_as_written()
  Env.arguments = ["--line", "2"]
  Stdin.after(1s, " d ")
  Stdin.after(4m, "q")
  expect main() == 0
  expect Stdout.out.contains("{Text.from_chars(letters.letter_for(2))}\nDelivered in ")
}

// Starts the program, quits, and returns the line that its title screen offered.
fn offered_line() -> Int {
  Stdout.out = []
  Stdin.after(1s, "q")
  expect main() == 0

  // Play the output on a terminal emulator, up to where it leaves the full screen.
  screen = emulated_screen(Stdout.out.cut_bytes("\x1b[?1049l").0)
  (_, some(rest)) = screen.cut_text("dial line ") else panic("no line is offered in {screen}")
  rest.cut(' ').0.to_int() else panic("the line has no number")
}

test "with no option, the line is drawn from all 10,000" {
  run_as_written()
  drawn = each(0, 4321, 9999)
  Random.below.answer_next(drawn)
  expect offered_line() == drawn and Random.below.calls[0].args.n == 10_000
}

test "several starts offer different lines, and not only low ones" with Random = FakeRandom.new() {
  run_as_written()
  lines = List.filled_by(8, _ => offered_line())
  expect Set.of(lines).size == lines.size and lines.any(line => line >= 5000)
}

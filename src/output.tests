// These tests run the real main on a fake terminal that can stall. Time is simulated.
import sim
import sockets { FakeSignals }
import system { FakeDisk, FakeLog, FakeStdin, FakeStdout }
import unix { FakeTerminal }
import extra/tui
import ./main
import ./save { env_with_home }
import ./week { Week }

with Env = env_with_home(),
  Fs, Disk, FileInfo, FileControl = FakeDisk.new(),
  Log = FakeLog.new(),
  Signals = FakeSignals.new(),
  Stdin = FakeStdin { input: [], stays_open: true },
  Stdout, Console = FakeStdout.new(),
  Terminal = FakeTerminal.new(),
  Valve = Room {}

const opened = tasks.Notify.new()
const plenty = 1 << 40

// How many more bytes the terminal will take.
shared port Valve = Room { set, left }
type Room { bytes: Size = plenty }

fn Room.left(self) -> Size { @bytes }

fn Room.set(edit self, bytes: Size) {
  @bytes = bytes
  opened.wake_all()
}

type ThroughValve {}

ThroughValve is Stdout {
  forward write, flush

  fn write_unbuffered(self, bytes: [u8], _more_ms: Int) -> Stdout.write_unbuffered {
    var sent = 0
    while sent < bytes.size {
      if not opened.wait_until(() => Valve.left() > 0) {
        return if sent > 0 { :torn(sent) } else { :timed_out }
      }

      count = min(bytes.size - sent, Valve.left())
      Stdout.write(bytes[sent..sent + count])
      Valve.set(Valve.left() - count)
      sent += count
    }

    :done
  }
}

// Dials on line 0 by these keys, and plays the scene, whose steps then fall between ticks.
fn in_a_call(keys: Str, scene: concurrent fn()) {
  run_as_written()
  sim.set_max_delay(0ms)
  Env.arguments = ["--line", "0"]
  _ = tasks.all(
    () => with Stdout = ThroughValve {} { main.main() },
    () => {
      press(keys, 50ms)
      scene()
      Valve.set(plenty)
      press("\x03")
    },
  )
}

fn wait(time: Duration) { _ = tasks.sleep(time) }

fn press(keys: Str, then_wait: Duration = 1ms) {
  Stdin.after(0s, keys)
  wait(then_wait)
}

fn screen_words() -> Text {
  var pane = tui.Pane.new(80, 24, 0)
  _ = pane.push(Stdout.out)
  pane.frame(0).text().words().list().join(" ")
}

fn saved() -> Week {
  (save.read() catch _ { none }) else panic("there's no save")
}

fn expect_saved_at_the_stall() {
  time = saved().time_on(:monday)
  expect 20s <= time < 20.4s and saved().received == 84 and saved().credit() == 6m + 55s - time
}

test "a stall puts any call on hold, until I go on once the picture is back" {
  (dial, key) = (each("w ", " "), each("", "p", " ", "\r"))
  in_a_call(dial, () => {
    wait(20s)
    Valve.set(0)
    wait(3s)
    press(key, 27s)
    Valve.set(plenty)
    wait(500ms)
    held = screen_words()
    expect held.contains("ON HOLD") and held.contains("84 of 575 letters 0:20.1")
    wait(3s)
    expect screen_words() == held
    press("p", 1150ms)
    expect screen_words().contains("92 of 575 letters 0:21.2")
  })
}

test "q or Ctrl-C in a stall ends the call at the held time, and saves it so" {
  key = each("q", "\x03")
  in_a_call("w ", () => {
    wait(20s)
    Valve.set(0)
    wait(3s)
    press(key, 27s)
    Valve.set(plenty)
    wait(500ms)
    expect screen_words().contains("You hung up after 0:20.1")
    expect_saved_at_the_stall()
  })
}

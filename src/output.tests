// These tests run the real main on a fake terminal that can stall. Time is simulated.
import sim
import sockets { FakeSignals }
import system { FakeDisk, FakeLog, FakeStdin, FakeStdout }
import unix { FakeTerminal }
import ./main
import ./save_file { env_with_home }
import ./screen_text { emulated_screen, has_words, screen_words }
import ./week { Week }

with Env = env_with_home(),
  Fs, Disk, FileInfo, FileControl = FakeDisk.new(),
  Log = FakeLog.new(),
  Signals = FakeSignals.new(),
  Stdin = FakeStdin { input: [], stays_open: true },
  Stdout, Console = FakeStdout.new(),
  Terminal = FakeTerminal.new(),
  Typist = Unread {},
  Valve = Room {}

const opened = tasks.Notify.new()
const plenty = 1 << 40

// How many more bytes the terminal will take.
shared port Valve = Room { set, left }
type Room { bytes: Size = plenty }

fn Room.left(self) -> Size { @bytes }

fn Room.set(edit self, bytes: Size) {
  @bytes = bytes
  opened.wake_all()
}

type ThroughValve {}

ThroughValve is Stdout {
  forward write, flush

  fn write_unbuffered(self, bytes: [u8], _more_ms: Int) -> Stdout.write_unbuffered {
    var sent = 0
    while sent < bytes.size {
      if not opened.wait_until(() => Valve.left() > 0) {
        return if sent > 0 { :torn(sent) } else { :timed_out }
      }

      count = min(bytes.size - sent, Valve.left())
      Stdout.write(bytes[sent..sent + count])
      Valve.set(Valve.left() - count)
      sent += count
    }

    :done
  }
}

const pressed = tasks.Notify.new()

// FakeStdin alone is slow to notice a key that's added while a read is waiting.
type Keyboard {}

Keyboard is Stdin {
  forward read_into, open_file, stat_file

  fn read(self, max_bytes: Int) -> Stdin.read {
    if not pressed.wait_until(() => Typist.has_keys()) { return :timed_out }
    :ok(Typist.next(max_bytes))
  }
}

shared port Typist = Unread { add, has_keys, next }
type Unread { keys: List<u8> = [] }

fn Unread.has_keys(self) -> Bool { not @keys.is_empty() }

fn Unread.add(edit self, keys: Str) {
  @keys.extend(keys)
  pressed.wake_all()
}

fn Unread.next(edit self, max_bytes: Int) -> List<u8> {
  rest = @keys.split_off(min(max_bytes, @keys.size))
  replace(edit @keys, rest)
}

// Starts on line 0, types these keys, and plays the scene, whose steps then fall between ticks.
fn after_keys(keys: Str, scene: concurrent fn()) {
  run_as_written()
  sim.set_max_delay(0ms)
  Env.arguments = ["--line", "0"]
  _ = tasks.all(
    () => with Stdout = ThroughValve {}, Stdin = Keyboard {} { main.main() },
    () => {
      press(keys, 50ms)
      scene()
      Valve.set(plenty)
      press("\x03")
    },
  )
}

fn wait(time: Duration) { _ = tasks.sleep(time) }

fn press(keys: Str, then_wait: Duration = 1ms) {
  Typist.add(keys)
  wait(then_wait)
}

fn picture() -> Text { emulated_screen(Stdout.out) }

fn saved() -> Week {
  (save_file.read() catch _ { none }) else panic("there's no save")
}

// Mabel has 84 letters from 20.0 until 20.4.
fn expect_saved_at(time: Duration) {
  week = saved()
  expect week.time_on(:monday) == time and week.received == 84 and week.credit() == 6m + 55s - time
}

test "a stall puts any call on hold, until I go on once the picture is back" {
  (dial, key) = (each("w ", " "), each("", "p", " ", "\r"))
  after_keys(dial, () => {
    wait(20s)
    Valve.set(0)
    wait(3s)
    press(key, 27s)
    Valve.set(plenty)
    wait(500ms)
    held = screen_words(picture())
    expect held.contains("ON HOLD") and held.contains("84 of 575 letters 0:20.1")
    wait(3s)
    expect screen_words(picture()) == held
    press("p", 1150ms)
    expect has_words(picture(), "92 of 575 letters 0:21.2")
  })
}

test "a dial in a stall costs its fee, and is on hold from the start" {
  after_keys("w", () => {
    Valve.set(0)
    wait(3s)
    press(" ", 5s)
    Valve.set(plenty)
    wait(500ms)
    expect has_words(picture(), "ON HOLD") and has_words(picture(), "0:00.0 Credit 6:55.0")
    expect saved().dials == 1
    press("p", 1250ms)
    expect has_words(picture(), " 4 of 575 letters 0:01.2 Credit 6:53.8")
  })
}

test "q or Ctrl-C in a stall ends the call at the held time, and saves it so" {
  key = each("q", "\x03")
  after_keys("w ", () => {
    wait(20s)
    Valve.set(0)
    wait(3s)
    press(key, 27s)
    Valve.set(plenty)
    wait(500ms)
    expect has_words(picture(), "You hung up after 0:20.1")
    expect_saved_at(20.1s)
  })
}

test "a key that was stuck in the stall, and arrives as it ends, leaves the call on hold" {
  after_keys("w ", () => {
    Valve.set(0)
    wait(3s)
    Valve.set(plenty)
    wait(100ms)
    press("p", 3s)
    expect has_words(picture(), "ON HOLD")
  })
}

test "a signal in a stall saves the call at the held time" {
  (signal, pause) = (each(unix.SignalKind.term, :hup, :int, :quit), each("", "p"))
  Signals.after(23050ms, signal)
  after_keys("w ", () => {
    wait(20s)
    press(pause)
    Valve.set(0)
    wait(6s)
    expect_saved_at(if pause == "p" { 20s } else { 20.1s })
  })

  expect Signals.exit_signal == signal
}

// The letters that Mabel has, and the call's time in its first minute, as the header shows them.
fn shown_progress() -> (Int, Duration) {
  (before, some(after)) =
    screen_words(picture()).cut_text(" of 575 letters 0:") else panic("no header")
  letters = before.cut_last(' ').1?.to_int() else panic("no letters")
  ticks = after.cut(' ').0.replace(".", "").to_int() else panic("no time")
  (letters, 100ms * ticks)
}

table Typed | keys: Str {
  pause     | "p"
  space     | " "
  enter     | "\r"
  steer     | "\x1b[A"
  redraw    | "\x0c"
  suspend   | "\x1a"
  burst     | "pp p"
}

type Millis = Int where 0 <= it <= 1500
type Typing = List<(Millis, Typed)> where it.size <= 4

// The terminal of a live call fills up first, and so may stop in the middle of a frame.
type Spare = Int where 0 <= it <= 3000

data Stall { delay: Millis, is_paused: Bool, spare: Spare, typing: Typing }
type Stalls = List<Stall> where it.size <= 3

test "whenever stalls come, and whatever is typed in them, each holds the call and costs little" (
  stalls: Stalls,
) {
  set_time_limit(120s)
  after_keys(
    "w ",
    () => for stall in stalls {
      wait(Duration.from_ms(stall.delay))
      if stall.is_paused { press("p") }
      Valve.set(if stall.is_paused { 0 } else { stall.spare })
      expect opened.wait_until(10s, () => Valve.left() == 0)
      (letters, time) = shown_progress()

      var left = 2s
      for (delay, typed) in stall.typing {
        wait(Duration.from_ms(delay))
        press(typed.keys, 100ms)
        left -= Duration.from_ms(delay) + 100ms
      }

      wait(max(left, 0s))
      Valve.set(plenty)
      wait(1s)
      expect has_words(picture(), "ON HOLD")
      (held_letters, held_time) = shown_progress()
      expect held_letters >= letters and held_time - time <= if stall.is_paused { 0s } else { 2s }
      press("p")
      expect not has_words(picture(), "ON HOLD")
    },
  )
}

test "a terminal that's slow, or that hiccups, causes no hold" {
  (bytes, gap) = each((plenty, 900ms), (300, 50ms), (2000, 700ms))
  after_keys("w ", () => {
    press("p", 5s)
    press("p")
    for _ in 0..30 {
      Valve.set(0)
      wait(gap)
      Valve.set(bytes)
      wait(50ms)
    }

    Valve.set(plenty)
    wait(1s)
    expect not has_words(picture(), "ON HOLD")
  })
}

test "one write that runs out of time, as on a busy machine, causes no hold" {
  after_keys("w ", () => {
    press("p", 5s)
    Valve.set(0)
    press("p", offer_time + 1ms)
    Valve.set(plenty)
    wait(1s)
    expect not has_words(picture(), "ON HOLD")
  })
}

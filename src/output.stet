// Queues all that the screen writes, and notices when the terminal stalls. A plain write would then
// block the whole program, which couldn't save a call when a signal comes.
import screen_io { ScreenIo }
import tasks
import terminal { Screen }
import ./protocol { tick_length }

// Whether the player's terminal has taken all that was drawn.
pub type Flow = caught_up | behind | stalled

// The terminal has stalled if it refuses two offers of output in a row, and has taken none for
// `stall_time`. So after a pause, when nothing was written, a stall shows almost at once.
const offer_time = 40ms
const stall_time = 1s

// A stall lasts this long after the terminal takes a byte again, and the picture waits. That lets
// in the keys that were stuck too, and a live call can't miss the stall between two ticks.
const settling_time = tick_length * 2

const changed = tasks.Notify.new()

shared port Outbox = Backlog { add, unsent, remove, mark_stalled, flow }
default Outbox = Backlog {}

type Backlog { bytes: List<u8> = [], is_stalled: Bool = false }

fn Backlog.unsent(self) -> List<u8> { @bytes }

fn Backlog.flow(self) -> Flow {
  claim (result is :caught_up) == @bytes.is_empty()

  if @bytes.is_empty() { :caught_up } else if @is_stalled { :stalled } else { :behind }
}

fn Backlog.add(edit self, bytes: [u8]) {
  @bytes.extend(bytes)
  changed.wake_all()
}

fn Backlog.remove(edit self, count: Size) {
  @bytes.remove_range(0, count)
  if @bytes.is_empty() { @is_stalled = false }
  changed.wake_all()
}

fn Backlog.mark_stalled(edit self) {
  @is_stalled = true
  changed.wake_all()
}

// Offers the terminal the start of the backlog, and returns whether it took any.
fn offer(bytes: [u8]) -> Bool {
  count = match tasks.limit_waits(offer_time, () => Stdout.write_unbuffered(bytes, 0)) {
    // A terminal that fails has closed, which ends the game.
    :done | :failed(_) | :malformed => bytes.size
    :torn(taken) => taken
    :timed_out | :canceled => return false
  }

  Outbox.remove(count)
  true
}

fn wait_out_stall() {
  Outbox.mark_stalled()

  // Emptying the backlog ends the stall. So probe with one byte, and keep the rest back until
  // `settling_time` is over.
  while tasks.may_wait() and not offer(Outbox.unsent()[..1]) {}
  _ = tasks.sleep(settling_time)
}

// Passes the backlog on to the terminal, until the task is canceled.
pub fn keep_sending() {
  var last_taken = Clock.monotonic()
  while tasks.may_wait() and changed.wait_until(() => flow() is not :caught_up) {
    if not offer(Outbox.unsent()) {
      if Clock.monotonic() - last_taken < stall_time { continue }

      // The first offer may have run out of time only because the machine was busy.
      if not offer(Outbox.unsent()) { wait_out_stall() }
    }

    last_taken = Clock.monotonic()
  }
}

pub fn flow() -> Flow { Outbox.flow() }

// Writes what's left, which may block.
pub fn finish() {
  bytes = Outbox.unsent()
  Outbox.remove(bytes.size)
  Stdout.write(bytes)
}

// Returns whether the terminal has taken everything. It gives up at a stall, so that keys are read.
fn wait_for_terminal() -> Bool {
  changed.wait_until(() => flow() is not :behind) and flow() is :caught_up
}

// Wraps `screen.io()`. Run `keep_sending` beside it, and call `finish` afterward.
pub data QueuedScreen { screen: Screen }

pub QueuedScreen is ScreenIo {
  forward size, palette, is_full_screen, hold, release, read

  fn write(self, text: Str) { Outbox.add(text) }

  fn draw(self, text: Str) -> ScreenIo.draw {
    Outbox.add(text)
    _ = wait_for_terminal()
    :done
  }

  // This enters the full screen again after SIGCONT.
  fn wait_for_resize(self) -> ScreenIo.wait_for_resize {
    with Stdout = ScreenSwitch { stage: :entering }, ScreenIo = @screen.io() {
      ScreenIo.wait_for_resize()
    }
  }

  // For Ctrl-Z, this leaves the full screen, stops the program, and enters again after `fg`.
  fn suspend(self) -> ScreenIo.suspend {
    if not wait_for_terminal() { return :unavailable }
    with Stdout = ScreenSwitch { stage: :leaving }, ScreenIo = @screen.io() { ScreenIo.suspend() }
  }
}

// Takes the output that switches the full screen off and on, which bypasses `ScreenIo.write`.
// Leaving can't be queued, since the program is about to stop. Entering has to be, since the
// terminal may have stalled meanwhile.
type ScreenSwitch { stage: Stage }
type Stage = leaving | entering

ScreenSwitch is Stdout {
  forward write_unbuffered

  fn write(self, bytes: [u8]) {
    match @stage {
      :leaving => Stdout.write(bytes)
      :entering => Outbox.add(bytes)
    }
  }

  fn flush(edit self) -> Stdout.flush {
    match @stage {
      :leaving => @finish_leaving()
      :entering => :done
    }
  }
}

// A suspend leaves and enters in one call. It stops the program straight after its first flush, so
// that's the only sign that whatever it writes next is on the way back in.
fn ScreenSwitch.finish_leaving(edit self) -> Stdout.flush {
  @stage = :entering
  Stdout.flush()
}

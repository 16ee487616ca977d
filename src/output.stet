// Queues all that the screen writes. A plain write to a terminal that has stalled blocks the whole
// program, which then couldn't save a call when a signal comes.
import screen_io { ScreenIo }
import tasks
import terminal { Screen }

const changed = tasks.Notify.new()

shared port Outbox = Backlog { add, unsent, remove, is_empty }
default Outbox = Backlog {}

type Backlog { bytes: List<u8> = [] }

fn Backlog.unsent(self) -> List<u8> { @bytes }
fn Backlog.is_empty(self) -> Bool { @bytes.is_empty() }

fn Backlog.add(edit self, bytes: [u8]) {
  @bytes.extend(bytes)
  changed.wake_all()
}

fn Backlog.remove(edit self, count: Size) {
  @bytes.remove_range(0, count)
  changed.wake_all()
}

// Passes the backlog on to the terminal, until the task is canceled.
pub fn keep_sending() {
  while tasks.may_wait() and changed.wait_until(() => not Outbox.is_empty()) {
    bytes = Outbox.unsent()
    match Stdout.write_unbuffered(bytes, 0) {
      // A terminal that fails has closed, which ends the game.
      :done | :failed(_) | :malformed => Outbox.remove(bytes.size)
      :torn(count) => Outbox.remove(count)
      :timed_out | :canceled => {}
    }
  }
}

// Writes what's left, which may block.
pub fn finish() {
  bytes = Outbox.unsent()
  Outbox.remove(bytes.size)
  Stdout.write(bytes)
}

// Returns whether the terminal has taken everything.
fn wait_for_terminal() -> Bool { changed.wait_until(() => Outbox.is_empty()) }

// Wraps `screen.io()`. Run `keep_sending` beside it, and call `finish` afterward.
pub data QueuedScreen { screen: Screen }

pub QueuedScreen is ScreenIo {
  forward size, palette, is_full_screen, hold, release, read

  fn write(self, text: Str) { Outbox.add(text) }

  fn draw(self, text: Str) -> ScreenIo.draw {
    Outbox.add(text)
    _ = wait_for_terminal()
    :done
  }

  // This enters the full screen again after SIGCONT.
  fn wait_for_resize(self) -> ScreenIo.wait_for_resize {
    with Stdout = QueuedStdout {}, ScreenIo = @screen.io() { ScreenIo.wait_for_resize() }
  }

  fn suspend(self) -> ScreenIo.suspend {
    if not wait_for_terminal() { return :unavailable }
    with Stdout = QueuedStdout { is_leaving: true }, ScreenIo = @screen.io() { ScreenIo.suspend() }
  }
}

// Leaving the full screen can't be queued, since the program stops straight after its flush.
type QueuedStdout { is_leaving: Bool = false }

QueuedStdout is Stdout {
  forward write_unbuffered

  fn write(self, bytes: [u8]) {
    if @is_leaving { Stdout.write(bytes) } else { Outbox.add(bytes) }
  }

  fn flush(edit self) -> Stdout.flush {
    if replace(edit @is_leaving, false) { Stdout.flush() } else { :done }
  }
}

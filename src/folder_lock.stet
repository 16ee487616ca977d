// The lock on the save's folder, which keeps other copies of the game out until this one ends.
import file_details
import io
import unix { Metadata }

pub type Outcome = locked | held_elsewhere | unavailable

// The identity tells this folder from a new one of the same name, made after it was removed.
data LockedFolder { lock: io.Lock, identity: Metadata }

// The lock isn't in the App, which is copied, as a lock can't be.
shared port HeldLock = Holder { keep, let_go, is_on }
default HeldLock = Holder {}

type Holder { locked: LockedFolder? = none }

fn Holder.keep(edit self, take locked: LockedFolder) { @locked = locked }
fn Holder.let_go(edit self) { @locked = none }

fn Holder.is_on(self, identity: Metadata) -> Bool {
  @locked is some(locked) and locked.identity.is_same_file(identity)
}

// This doesn't wait, and does nothing if this copy has the lock already.
pub fn acquire(folder: Path) -> Outcome {
  identity = (file_details.metadata(folder, true) catch _ { none }) else return :unavailable
  if HeldLock.is_on(identity) { return :locked }
  lock = io.lock("{folder}/", 0s) catch e {
    return if e.reason is :busy { :held_elsewhere } else { :unavailable }
  }

  HeldLock.keep(LockedFolder { lock, identity })
  :locked
}

pub fn release() { HeldLock.let_go() }

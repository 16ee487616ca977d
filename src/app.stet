// Where the player is, how they get from one screen to the next, and when the week is saved.
import ./bands { LineNumber }
import ./game { Game }
import ./output { Flow }
import ./own_letter { Letter }
import ./save
import ./save_file { Problem }
import ./week { Week }

pub type Screen =
  | title(unopened: Problem?)  // It says why the week couldn't be opened, if `w` has failed.
  | week(Week)
  | call  // The latest call, or its ending once it's over.

pub data Unsaved { week: Week, problem: Problem }

pub type App {
  pub readonly screen: Screen = :title(none),
  // The line that the title screen offers, and any letter that the player has given.
  pub readonly first_line: LineNumber,
  pub readonly own_letter: Letter?,
  // This outlasts its screen, since it's printed when the program ends.
  pub latest_call: Game? = none,
  // The latest save, if it failed.
  pub readonly unsaved: Unsaved? = none,
}
  claim every method except [game] { @own_letter == old @own_letter }

pub fn App.new(first_line: LineNumber, take own_letter: Letter?) -> App {
  App { first_line, own_letter }
}

// The latest call, for code that only runs once there is one.
pub fn App.game(self) -> edit Game { @latest_call else panic("no call has been dialed") }

pub fn App.dial_single(edit self) {
  claim @latest_call is some(game) and game.own_letter == @own_letter

  @start_call(Game.dial_single(@first_line, @own_letter))
}

pub fn App.dial_in_week(edit self, week: Week) {
  @start_call(Game.dial_in_week(week))
  @save_call()
}

pub fn App.open_week(edit self) {
  // A save is never replaced here, whether or not it can be read.
  claim before save.write(_) { save_file.read returned none }

  saved = save.open() catch problem {
    @screen = :title(problem)
    return
  }

  if saved is some(week) { @screen = :week(week) } else { @set_up_week(Week.new(@first_line)) }
}

pub fn App.set_up_week(edit self, week: Week) {
  @screen = :week(week)
  @save_week(week)
}

// The call's clock waits for the terminal.
pub fn App.tick(edit self, flow: Flow) {
  require @latest_call is not none
  spec before = old @game()
  claim @latest_call is not none and @game().week_at_start == before.week_at_start
  claim @game().call.announced == before.call.announced

  // A tick that the player can't see costs no credit, and no letter.
  claim if flow is not :caught_up {
    @game().call == before.call and @game().week() == before.week()
  }

  // A live call moves on if the terminal has caught up, and goes on hold just if it has stalled.
  claim if before.phase is :live {
    (@game().phase is :paused) == (flow is :stalled)
      and if flow is :caught_up { @game().call.ticks == before.call.ticks + 1 }
  } else {
    @game() == before
  }

  if @game().phase is not :live { return }
  match flow {
    :caught_up => @game().tick()
    :behind => {}
    :stalled => @game().pause()
  }

  if not @game().is_in_progress() { @save_call() }
}

pub fn App.hang_up(edit self) {
  if not @is_in_a_call() { return }
  @game().hang_up()
  @save_call()
}

pub fn App.back_to_week(edit self) {
  if @game().week() is some(week) { @screen = :week(week) }
}

// Ends any call as the program stops, or else tries a failed save again.
pub fn App.leave(edit self) {
  if @is_in_a_call() { return @hang_up() }
  if @unsaved is some(unsaved) { @save_week(unsaved.week) }
}

pub fn App.is_in_a_call(self) -> Bool { @latest_call is some(game) and game.is_in_progress() }

fn App.start_call(edit self, take game: Game) {
  @latest_call = game
  @screen = :call
}

// A single call saves nothing.
fn App.save_call(edit self) {
  if @game().week() is some(week) { @save_week(week) }
}

fn App.save_week(edit self, week: Week) {
  @unsaved = none
  save.write(week) catch problem { @unsaved = Unsaved { week, problem } }
}

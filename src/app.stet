// Where the player is, how they get from one of a week's calls to the next, and when it's saved.
import ./game { Flow, Game }
import ./save
import ./week { Week }

pub data Unsaved { week: Week, problem: save.Problem }

pub type App {
  // The latest call. It's undialed while the title screen shows.
  pub game: Game,
  // The week, while its screen shows in place of the call's.
  pub readonly between_calls: Week? = none,
  // Why the saved week couldn't be opened.
  pub readonly unopened: save.Problem? = none,
  // The latest save, if it failed.
  pub readonly unsaved: Unsaved? = none,
}

pub fn App.new(take game: Game) -> App { App { game } }

pub fn App.open_week(edit self) {
  // A save is never replaced here, whether or not it can be read.
  claim before save.write(_) { save.read returned none }

  saved = save.open() catch problem {
    @unopened = problem
    return
  }

  if saved is none { @set_up(Week.new(@game.line)) } else { @between_calls = saved }
}

// Dials the week's next call, or sets up a new week if this one is over.
pub fn App.go_on(edit self) {
  week = @between_calls.take() else return
  if week.standing() is not :open { return @set_up(week.next()) }
  @game = Game.dial_in_week(week)
  @save_call()
}

pub fn App.tick(edit self, flow: Flow) {
  if @game.phase is not :live { return }
  @game.tick(flow)
  if not @game.is_in_progress() { @save_call() }
}

pub fn App.hang_up(edit self) {
  if not @game.is_in_progress() { return }
  @game.hang_up()
  @save_call()
}

pub fn App.back_to_week(edit self) { @between_calls = @game.week() }

// Ends any call as the program stops, or else tries a failed save again.
pub fn App.leave(edit self) {
  if @game.is_in_progress() { return @hang_up() }
  if @unsaved is some(unsaved) { @save_week(unsaved.week) }
}

fn App.set_up(edit self, week: Week) {
  @between_calls = week
  @save_week(week)
}

// A single call saves nothing.
fn App.save_call(edit self) {
  if @game.week() is some(week) { @save_week(week) }
}

fn App.save_week(edit self, week: Week) {
  @unsaved = none
  save.write(week) catch problem { @unsaved = Unsaved { week, problem } }
}

// Where the player is, and how they get from one of a week's calls to the next.
import ./game { Game }
import ./week { Week }

pub type App {
  // The latest call. It's undialed while the title screen shows.
  pub game: Game,
  // The week, while its screen shows in place of the call's.
  pub readonly between_calls: Week? = none,
}

pub fn App.new(take game: Game) -> App { App { game } }

pub fn App.open_week(edit self) { @between_calls = Week.new(@game.line) }

// Dials the week's next call, or sets up a new week if this one is over.
pub fn App.go_on(edit self) {
  week = @between_calls.take() else return
  if week.standing() is :open { @game = Game.dial(week) } else { @between_calls = week.next() }
}

pub fn App.back_to_week(edit self) { @between_calls = @game.week() }

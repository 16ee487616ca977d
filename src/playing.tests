// Helpers for tests that play a call. A Call is given its noise, and a Game has its line's.
import ./call { Call }
import ./game { Game }
import ./noise { Spectrum }
import ./tone { Tone }

pub fn pass_ticks(edit call: Call, ticks: Int, noise: Spectrum) {
  for _ in 0..ticks { call.tick(noise) }
}

pub fn play_ticks(edit game: Game, ticks: Int) {
  for _ in 0..ticks { game.tick() }
}

pub fn play_to_end(edit game: Game) {
  while game.phase is :live { game.tick() }
}

// The times here are on the call's clock.
pub fn wait_until(edit game: Game, time: Duration) {
  while game.phase is :live and game.call.time() < time { game.tick() }
  expect game.call.time() == time
}

pub fn announce_at(edit game: Game, time: Duration, tone: Tone) {
  wait_until(edit game, time)
  game.aim = tone
  game.announce()
}

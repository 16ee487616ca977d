// Helpers for tests that play a call on a real line, by the call's clock.
import ./game { Game }
import ./tone { Tone }

pub fn wait_until(edit game: Game, time: Duration) {
  while game.phase is :live and game.call.time() < time { game.tick() }
  expect game.call.time() == time
}

pub fn announce_at(edit game: Game, time: Duration, tone: Tone) {
  wait_until(edit game, time)
  game.aim = tone
  game.announce()
}

// A Session runs the view with no terminal.
import ./tone { Tone }

const up = "\x1b[A"
const down = "\x1b[B"
const right = "\x1b[C"
const left = "\x1b[D"

type Player { game: Game, session: ui.Session }

fn Player.new(size: (Int, Int) = (80, 24)) -> Player {
  var player = Player { game: Game.new(0), session: ui.Session.new(size) }
  _ = player.screen()
  player
}

fn Player.screen(edit self) -> Text {
  @session.render((edit provider) => with ui.View = edit provider { show(edit @game) }).text()
}

fn Player.press(edit self, keys: Str) {
  @session.send_keys(keys)
  _ = @screen()
}

fn Player.wait(edit self, ticks: Int) {
  for _ in 0..ticks {
    @session.advance(tick_length)
    _ = @screen()
  }
}

test "the letter appears as it arrives, beside the time" {
  var player = Player.new()
  player.wait(20)
  expect player.screen().contains("│ Dearest ▌")
  expect player.screen().contains("8 of {player.game.call.near.letter.size} letters  0:02.0")
}

test "the arrows or WASD aim, and Space or Enter announces" {
  var player = Player.new()
  player.press(each("{up}{up}{up}{down}{right}{right}{left} ", "wwwsdda\r"))
  player.wait(8)
  expect player.game.call.far.tone == Tone { pitch: 8, width: :medium }
}

test stopwatch {
  0s     => "0:00.0"
  59.9s  => "0:59.9"
  605.1s => "10:05.1"
}

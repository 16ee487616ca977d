import ./tone { Tone, Width }

test stopwatch {
  0s     => "0:00.0"
  59.9s  => "0:59.9"
  605.1s => "10:05.1"
}

fn played(take game: Game, width: Width) -> Game {
  game.aim = Tone { pitch: 6, width }
  game.announce()
  while game.phase is :live { game.tick() }
  game
}

test "a delivery is reported with its line, and Mabel's answer suits how the call went" {
  game = played(Game.new(2), :narrow)
  expect outcome(game) == "Delivered in 2:25.2: all 570 letters, on line 2."
  expect answer(game).starts_with("Lovely, Walter.")

  var abandoned = game.redialed()
  abandoned.hang_up()
  expect answer(abandoned) == "Walter? Walter, are you there?"
}

test "only a faster delivery beats the best time" {
  slow = played(Game.new(0), :narrow)
  best = stopwatch(slow.call.time())
  expect comparison(slow) is none
  expect comparison(played(slow.redialed(), :medium))
    == "That beats your best on this line, {best}."
  expect comparison(played(slow.redialed(), :narrow)) == "Your best on this line is {best}."

  var abandoned = slow.redialed()
  abandoned.hang_up()
  expect comparison(abandoned) == "Your best on this line is {best}."
}

fn Game.pass(edit self, ticks: Int) {
  for _ in 0..ticks { @tick() }
}

test "aiming sends nothing until it's announced" {
  var game = Game.new(0)
  game.aim = game.aim.raised()
  game.pass(10)
  expect game.call.far.tone == meeting_tone
  game.announce()
  game.pass(8)
  expect game.call.far.tone == game.aim and game.call.near.tone == game.aim
}

test "the clock stops when the last letter arrives" {
  var game = Game.new(each(0..3))
  while game.received_text() != Text.from_chars(letter_for(game.line)) { game.tick() }
  time = game.call.time()
  game.pass(10)
  expect game.call.time() == time
}

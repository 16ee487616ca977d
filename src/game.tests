fn Game.pass(edit self, ticks: Int) {
  for _ in 0..ticks { @tick() }
}

test "aiming sends nothing until it's announced" {
  var game = Game.new(0)
  game.aim = game.aim.raised()
  game.pass(10)
  expect game.call.far.tone == meeting_tone
  game.announce()
  game.pass(8)
  expect game.call.far.tone == game.aim and game.call.near.tone == game.aim
}

test "each tick is struck by the line's noise for that tick" (line: LineNumber, aim: Tone) {
  var game = Game.new(line), call = Call.new(letter_for(line))
  game.aim = aim
  game.announce()
  call.ask_for(aim)
  for tick in 1..=200 {
    game.tick()
    call.tick(noise_at(line, tick))
    expect game.call.outbound == call.outbound and game.call.inbound == call.inbound
  }
}

fn Game.finish(edit self) {
  while @phase is :live { @tick() }
}

test "the call ends, and the clock stops, when the last letter arrives" {
  var game = Game.new(each(0..3))
  game.finish()
  time = game.call.time()
  game.pass(10)
  game.hang_up()
  expect game.phase == :delivered and game.call.time() == time
  expect game.received_text() == Text.from_chars(letter_for(game.line))
}

test "a call that's been hung up can't be resumed" {
  var game = Game.new(0)
  game.pass(20)
  game.hang_up()
  game.pause()
  game.resume()
  game.pass(20)
  expect game.phase == :hung_up and game.received_text() == "Dearest " and game.call.time() == 2s
}

test "a redial keeps the best time, and a hang-up doesn't count as one" {
  var game = Game.new(0)
  game.pass(20)
  game.hang_up()
  game = game.redialed()
  expect game.time_to_beat is none and game.call.ticks == 0

  var times = List<Duration>()
  for width in [tone.Width.narrow, :medium, :narrow] {
    game.aim = Tone { pitch: 6, width }
    game.announce()
    game.finish()
    times.push(game.call.time())
    game = game.redialed()
    expect game.time_to_beat == times.min()
  }

  expect times[1] < times[0] and times[2] == times[0]
}

// A game whose one piece of text arrives at just this time, after a jam and a move.
pub fn delivered_in(time: Duration) -> Game {
  var call = Call.new("Dear Mabel".char_list())
  while call.time() < time - 1.2s {
    call.tick(Spectrum { pitches: [:crackle; tone.pitch_count] })
  }

  call.ask_for(meeting_tone.widened())
  while not call.is_delivered() { call.tick(noise.quiet) }
  expect call.time() == time
  Game { line: 0, call, phase: :delivered }
}

import ./link
import ./playing { announce_at, play_ticks, play_to_end, wait_until }
import ./samples { storm }
import ./week { week_at, week_with }

test "aiming sends nothing until it's announced" {
  var game = Game.dial_single(0)
  game.aim = game.aim.raised()
  play_ticks(edit game, 10)
  expect game.call.far.tone == meeting_tone
  game.announce()
  play_ticks(edit game, 8)
  expect game.call.far.tone == game.aim and game.call.near.tone == game.aim
}

test "each tick is struck by the line's noise for that tick" (line: LineNumber, aim: Tone) {
  var game = Game.dial_single(line), call = Call.new(letter_for(line))
  announce_at(edit game, 0s, aim)
  call.ask_for(aim)
  for tick in 1..=200 {
    game.tick()
    call.tick(noise_at(line, tick))
    expect game.call.outbound == call.outbound and game.call.inbound == call.inbound
  }
}

test "the call ends, and the clock stops, when the last letter arrives" {
  var game = Game.dial_single(each(0..3))
  play_to_end(edit game)
  time = game.call.time()
  play_ticks(edit game, 10)
  game.hang_up()
  expect game.phase == :delivered and game.call.time() == time
  expect game.received_text() == Text.from_chars(letter_for(game.line))
}

test "a call that's been hung up can't be resumed" {
  var game = Game.dial_single(0)
  play_ticks(edit game, 20)
  game.hang_up()
  game.pause()
  game.resume()
  play_ticks(edit game, 20)
  expect game.phase == :hung_up and game.received_text() == "Dearest " and game.call.time() == 2s
}

test "a redial keeps the best time, and a hang-up doesn't count as one" {
  var game = Game.dial_single(0)
  play_ticks(edit game, 20)
  game.hang_up()
  game = game.redialed()
  expect game.time_to_beat is none and game.call.ticks == 0

  var times = List<Duration>()
  for width in [tone.Width.narrow, :medium, :narrow] {
    announce_at(edit game, 0s, Tone { pitch: 6, width })
    play_to_end(edit game)
    times.push(game.call.time())
    game = game.redialed()
    expect game.time_to_beat == times.min()
  }

  expect times[1] < times[0] and times[2] == times[0]
}

// A game whose one piece of text arrives at just this time, after a jam and a move.
pub fn delivered_in(time: Duration) -> Game {
  var call = Call.new("Dear Mabel".char_list())
  while call.time() < time - 1.2s { call.tick(storm) }

  call.ask_for(meeting_tone.widened())
  while not call.is_delivered() { call.tick(noise.quiet) }
  expect call.time() == time
  Game { line: 0, call, phase: :delivered }
}

fn Game.week_now(self) -> Week { @week() else panic("it's a single call") }

test "Mabel keeps a piece whose reply is still crossing, and the next call goes on from there" {
  var game = Game.dial_in_week(Week.new(9999))
  expect game.line == 9999 and game.week_now().credit() == 6m + 55s
  wait_until(edit game, 3s)
  game.hang_up()
  expect game.received_text() == "Dearest Mabe" and game.call.near.confirmed == 8
  expect game.week_now().credit() == 6m + 52s

  game = Game.dial_in_week(game.week_now())
  expect game.line == 0 and game.week_now().credit() == 6m + 47s
  announce_at(edit game, 0s, Tone { pitch: 6, width: :wide })
  wait_until(edit game, 1.1s)
  expect game.received_text() == "Dearest Mabe"
  wait_until(edit game, 1.2s)
  expect game.received_text() == "Dearest Mabel, it is past midnig"

  game.pause()
  play_ticks(edit game, 50)
  game.hang_up()
  week = game.week_now()
  expect week.time_on(:monday) == 4.2s and week.credit() == 6m + 45.8s and week.next_line == 1
}

fn clear_hertz(noise: Spectrum) -> List<Int> {
  pitches = List.filled_by(tone.pitch_count, pitch => pitch)
  pitches.filter(pitch => noise.pitches[pitch] is :clear).map(pitch => tone.hertz(pitch))
}

test "on Wednesday, the aunt's voice replaces the line's noise at 15 and 30 seconds" (
  line: LineNumber,
) {
  game = Game.dial_in_week(week_at(:wednesday, line))
  for tick in 0..450 {
    match tick {
      150..=189 => expect clear_hertz(game.noise_in(tick)) == [2400, 2600, 2800]
      300..=339 => expect clear_hertz(game.noise_in(tick)) == [800, 1000, 1200]
      else => expect game.noise_in(tick) == noise_at(line, tick)
    }
  }
}

test "the aunt goes by the call's clock, and not the night's" {
  game = Game.dial_in_week(week_with(:friday, 100, 3m + 42s))
  expect game.week_now().time_on(:friday) == 13s
  expect game.aunt_in(99) is none and clear_hertz(game.noise_in(100)) == [2600]
}

test "on Wednesday and line 0, a medium tone carries the letter through the aunt's gap" {
  gap = Tone { pitch: 10, width: :medium }
  var game = Game.dial_in_week(week_at(:wednesday))
  announce_at(edit game, 14s, gap)
  wait_until(edit game, 14.8s)
  expect game.call.near.tone == gap and game.call.far.tone == gap
  expect game.received_text().starts_with("My own Mabel") and game.call.far.received.size == 60
  wait_until(edit game, 18.9s)
  expect game.call.far.received.size == 116
}

test "on Friday and line 0, a dodge at 9.1 reaches the aunt's gap, and one at 9.2 splits the ends" {
  (time, status, letters) = each(
    (9.1s, "Sending on 2600 Hz narrow, 4 letters at a time.", 60),
    (9.2s, "SPLIT! Mabel is on 2600 Hz narrow. She goes back to 1800 Hz in 2.1s.", 44),
  )
  gap = Tone { pitch: 10, width: :narrow }
  var game = Game.dial_in_week(week_at(:friday))
  for tick in 100..140 { expect clear_hertz(game.noise_in(tick)) == [2600] }
  announce_at(edit game, time, gap)
  wait_until(edit game, 9.9s)
  expect game.call.far.tone == gap and (game.call.near.tone == gap) == (time == 9.1s)
  wait_until(edit game, 10s)
  expect link.status(game.call, gap).text == status
  wait_until(edit game, 13.9s)
  expect game.call.far.received.size == letters
}

test "at zero the call is cut off for good, and the week is lost" {
  var game = Game.dial_in_week(week_with(:monday, 0, 7s))
  play_to_end(edit game)
  game.hang_up()
  game.resume()
  play_ticks(edit game, 10)
  expect game.phase == :cut_off and game.call.time() == 2s and game.received_text() == "Dearest "
  expect game.week_now().credit() == 0s and game.week_now().standing() == :lost
}

test "hanging up with 5 seconds loses, and 5.1 pays for one more tick" {
  var game = Game.dial_in_week(week_with(:monday, 0, 12s))
  wait_until(edit game, 1.9s)
  var last = Game.dial_in_week(game.week_now())
  play_to_end(edit last)
  expect last.phase == :cut_off and last.call.time() == 0.1s

  wait_until(edit game, 2s)
  expect game.phase == :live
  game.hang_up()
  expect game.week_now().standing() == :lost
}

test "a letter that's completed on the credit's last tick is delivered" {
  (start, best) = each((Week.new(0), 0s), (week_with(:friday, 570, 30s).next(), 30s))
  var game = Game.dial_in_week(week_with(:friday, 566, 6.2s, start))
  play_to_end(edit game)
  week = game.week_now()
  expect game.phase == :delivered and game.call.time() == 1.2s
  expect week.standing() == :won and week.credit() == 0s and week.best() == best

  game = Game.dial_in_week(week_with(:friday, 566, 6.1s, start))
  play_to_end(edit game)
  expect game.phase == :cut_off and game.call.time() == 1.1s and game.week_now().received == 566
  expect game.week_now().standing() == :lost and game.week_now().best() == start.best()
}

test "a single call has no card and no aunt" (line: LineNumber, ticks: u16) {
  game = Game.dial_single(line)
  expect game.week() is none and game.noise_in(ticks) == noise_at(line, ticks)
}

test "my own letter is sent again on the same line, and on the next" {
  var game = Game.dial_single(9999, "Be mine.\nW.".char_list())
  play_to_end(edit game)
  game = game.redialed()
  play_to_end(edit game)
  expect game.received_text() == "Be mine.\nW." and game.time_to_beat == game.call.time()

  game = game.on_next_line()
  play_to_end(edit game)
  expect game.received_text() == "Be mine.\nW." and game.line == 0 and game.time_to_beat is none
}

test "a letter of one x is delivered at 1.2 on line 0" {
  var game = Game.dial_single(0, "x".char_list())
  play_to_end(edit game)
  expect game.phase == :delivered and game.call.time() == 1.2s and game.received_text() == "x"
}

test "my own letter fares just as the line's does, if it's as long" (line: LineNumber, aim: Tone) {
  var usual = Game.dial_single(line)
  var mine = Game.dial_single(line, "♥".repeat(letter_for(line).size).char_list())
  announce_at(edit usual, 0s, aim)
  announce_at(edit mine, 0s, aim)
  for _ in 0..200 {
    usual.tick()
    mine.tick()
    expect mine.call.far.received.size == usual.call.far.received.size
  }
}

import ./call { Call }
import ./game { Game }
import ./protocol { round_trip_ticks }
import ./tone { Tone, Width, meeting_tone }
import ./week { Week }

fn first_minute(line: LineNumber) -> List<Spectrum> {
  List.filled_by(600, tick => noise_at(line, tick))
}

test "a band drifts a pitch at a time, and spends as long on each" {
  band = Band { start: 2, ticks: 6, from: 5, to: 3 }
  expect List.filled_by(9, tick => band.lowest_at(tick)) == [none, none, 5, 5, 4, 4, 3, 3, none]
}

test "a line opens quietly, and then has every kind of noise" (line: LineNumber) {
  minute = first_minute(line)
  expect minute[..opening_ticks].all(spectrum => spectrum == quiet)
  expect Noise.all.all(noise => minute.any(spectrum => spectrum.pitches.has(noise)))
}

expect first_minute(1) != first_minute(2)

const letter_size = 600
const ticks_in_sight = 40

// How many letters this tone would carry before the noise in `ahead` reaches it.
fn capacity(ahead: [Spectrum], tone: Tone) -> Int {
  (ahead.find_where(spectrum => spectrum.jams(tone)) else ahead.size) * tone.width.letters
}

// Plays as a careful person might: it looks four seconds ahead, and never dodges late.
fn careful_move(call: Call, noise_in: fn(Int) -> Spectrum) -> Tone? {
  if call.near.wanted is not none { return none }
  ahead = List.filled_by(ticks_in_sight, tick => noise_in(1 + tick))
  if ahead[..round_trip_ticks].any(spectrum => spectrum.jams(call.near.tone)) { return none }

  var best = call.near.tone, most = capacity(ahead, best)
  for width in Width.all {
    for pitch in width.reach..pitch_count - width.reach {
      letters = capacity(ahead[round_trip_ticks..], Tone { pitch, width })
      if letters > most { (best, most) = (Tone { pitch, width }, letters) }
    }
  }

  best
}

fn steer(edit call: Call, line: LineNumber) {
  move = careful_move(call, ticks => noise_at(line, call.ticks + ticks))
  if move is some(tone) { call.ask_for(tone) }
}

type Player = idle | stubborn(Tone) | careful

// Gives up after ten minutes.
fn time_taken(line: LineNumber, player: Player) -> Duration {
  var call = Call.new(List.filled(letter_size, Char('x')))
  while not call.is_delivered() and call.time() < 10m {
    match player {
      :idle => {}
      :stubborn(tone) => call.ask_for(tone)
      :careful => if call.ticks % round_trip_ticks == 0 { steer(edit call, line) }
    }

    call.tick(noise_at(line, call.ticks + 1))
  }

  call.time()
}

test "the letter arrives in the end, even if nobody steers" (line: LineNumber) {
  expect time_taken(line, :idle) < 4m
}

// Otherwise there would be no game.
test "careful steering is much faster than sitting on any one tone" {
  lines = [1, 2, 3]
  careful = lines.sum(line => time_taken(line, :careful).ms())
  for width in Width.all {
    for pitch in [width.reach, meeting_tone.pitch, pitch_count - 1 - width.reach] {
      sitting = lines.sum(line => time_taken(line, :stubborn(Tone { pitch, width })).ms())
      expect 3 * careful < 2 * sitting
    }
  }
}

test "careful steering wins a week, and no steering loses it" {
  is_careful = each(true, false)
  var week = Week.new(each(0, 42, 9999))
  while week.standing() is :open {
    var game = Game.dial_in_week(week)
    while game.phase is :live {
      if is_careful
          and game.call.ticks % round_trip_ticks == 0
          and careful_move(game.call, ticks => game.noise_in(ticks)) is some(tone) {
        game.aim = tone
        game.announce()
      }

      game.tick()
    }

    week = game.week() else panic("it's a single call")
  }

  expect week.standing() == if is_careful { :won } else { :lost }
}

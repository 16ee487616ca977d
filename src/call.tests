import ./link
import ./noise { quiet, spoils }
import ./palette { alarm }
import ./playing { pass_ticks }
import ./protocol { round_trip_ticks }
import ./samples { crackle_on, high, low, storm }

// No two letters are alike, so one that's doubled or skipped always shows.
const alphabet = "abcdefghijklmnopqrstuvwxyzABCDEFGHIJKLMNOPQRSTUVWXYZ0123456789àéîõü♥"

// Mabel has just answered the first screech.
pub fn connected(letter: Str = alphabet) -> Call {
  var call = Call.new(letter.char_list())
  pass_ticks(edit call, round_trip_ticks, quiet)
  call
}

test "a quiet line delivers the letter, four letters to a round trip" {
  var call = Call.new("Dearest Ada".char_list())
  pass_ticks(edit call, 8 + 8 + 8 + 3, quiet)
  expect call.far.received == "Dearest ".char_list() and not call.is_delivered()
  call.tick(quiet)
  expect call.is_delivered() and call.time() == 2.8s
}

test "a call goes on from just what Mabel has kept, and otherwise starts like any call" {
  var call = Call.new(alphabet.char_list(), kept: 5)
  expect call.far.received == "abcde".char_list()
  expect call.near.is_searching() and call.outbound == Call.new(alphabet.char_list()).outbound

  // An acknowledgement doesn't say how much she has, so the near modem has to know already.
  call.ask_for(high)
  pass_ticks(edit call, round_trip_ticks + crossing_ticks, quiet)
  expect call.far.received == "abcdefghijklmnopq".char_list()
}

test "a wider tone carries more" {
  (width, letters) = each((tone.Width.medium, 12), (tone.Width.wide, 20))
  var call = connected()
  call.ask_for(Tone { pitch: 6, width })
  pass_ticks(edit call, 2 * round_trip_ticks, quiet)
  expect call.far.received.size == letters
}

test "a lost reply causes a retry, which doubles nothing" {
  var call = connected()
  pass_ticks(edit call, 4, quiet)
  pass_ticks(edit call, 4, storm)
  expect call.outbound?.content == :text(0, "abcd".char_list())
  pass_ticks(edit call, 12, quiet)
  expect call.far.received == "abcdefgh".char_list()
}

test "one tick of noise, anywhere in a round trip, loses the piece or its reply" {
  noisy_tick = each(0..8)
  var call = connected()
  for tick in 0..8 {
    call.tick(if tick == noisy_tick { crackle_on(meeting_tone) } else { quiet })
  }

  expect call.far.received.size == if noisy_tick < 4 { 0 } else { 4 }
  expect call.near.confirmed == 0
}

test "a dodge announced a round trip before the noise works, whatever was crossing" {
  var call = connected()
  pass_ticks(edit call, each(0..8), quiet)
  call.ask_for(high)
  pass_ticks(edit call, round_trip_ticks, quiet)
  expect call.near.tone == high and call.far.tone == high

  before = call.far.received.size
  pass_ticks(edit call, round_trip_ticks, crackle_on(meeting_tone))
  expect call.far.received.size == before + 12
}

test "a late dodge leaves the ends apart, until each has waited out the silence" {
  clear_ticks = each(4..8)
  var call = connected()
  call.ask_for(high)
  pass_ticks(edit call, clear_ticks, quiet)
  pass_ticks(edit call, 8 - clear_ticks, crackle_on(meeting_tone))
  expect call.near.tone == meeting_tone and call.far.tone == high

  pass_ticks(edit call, 20, quiet)
  expect call.near.is_searching() and call.far.tone == high
  call.tick(quiet)
  expect call.far.tone == meeting_tone
  pass_ticks(edit call, 2 * round_trip_ticks, quiet)
  expect not call.near.is_searching()
}

test "a dodge that's later still moves neither end, and is tried again" {
  clear_ticks = each(0..4)
  var call = connected()
  call.ask_for(high)
  pass_ticks(edit call, clear_ticks, quiet)
  pass_ticks(edit call, 8 - clear_ticks, crackle_on(meeting_tone))
  expect call.near.tone == meeting_tone and call.far.tone == meeting_tone
  pass_ticks(edit call, round_trip_ticks, quiet)
  expect call.near.tone == high and call.far.tone == high
}

// Both ends are on this tone. Mabel has just heard a piece, and her reply has yet to cross.
fn answering_on(tone: Tone) -> Call {
  var call = connected()
  call.ask_for(tone)
  pass_ticks(edit call, round_trip_ticks + crossing_ticks, quiet)
  call
}

test "the answer to an earlier request doesn't cancel a move that's waiting its turn" {
  home = each(meeting_tone, low)
  var call = answering_on(home)
  pass_ticks(edit call, 8, storm)
  call.ask_for(high)
  call.ask_for(meeting_tone)
  pass_ticks(edit call, round_trip_ticks, storm)

  // The second request gets through. The countdown runs out, and drops it on any other tone.
  pass_ticks(edit call, 5, quiet)
  expect (call.near.wanted is none) == (home != meeting_tone)
  expect call.inbound?.content == :moving(meeting_tone)

  call.ask_for(high)
  call.ask_for(meeting_tone)
  pass_ticks(edit call, 2 * round_trip_ticks, quiet)
  expect call.near.tone == meeting_tone and call.far.tone == meeting_tone
}

test "a move can be taken back after the countdown, while its request or the answer is crossing" {
  var call = connected()
  pass_ticks(edit call, 24, storm)
  call.ask_for(high)
  pass_ticks(edit call, each(1..8), quiet)
  expect call.near.wanted == high and call.near.tone == meeting_tone

  call.ask_for(meeting_tone)
  pass_ticks(edit call, 2 * round_trip_ticks, quiet)
  expect call.near.tone == meeting_tone and call.far.tone == meeting_tone
}

test "a dropped move can be taken back, until its request reaches Mabel" {
  var call = answering_on(low)
  pass_ticks(edit call, 20, storm)
  call.ask_for(high)
  pass_ticks(edit call, each(1..crossing_ticks), quiet)
  expect call.near.wanted is none and call.near.tone == meeting_tone

  call.ask_for(meeting_tone)
  pass_ticks(edit call, 2 * round_trip_ticks, quiet)
  expect call.near.tone == meeting_tone and call.far.tone == meeting_tone
}

type Span = Int where 1 <= it <= 30
type Step = ask(Tone) | calm(Span) | burst(Span) | noisy(Span, Spectrum)

fn Call.take_step(edit self, step: Step) {
  match step {
    :ask(tone) => @ask_for(tone)
    :calm(ticks) => pass_ticks(edit self, ticks, quiet)
    :burst(ticks) => pass_ticks(edit self, ticks, storm)
    :noisy(ticks, noise) => pass_ticks(edit self, ticks, noise)
  }
}

test "whatever happens, what has arrived is a beginning of the letter" (steps: List<Step>) {
  var call = Call.new(alphabet.char_list())
  for step in steps {
    before = call.far.received.size
    call.take_step(step)
    expect call.far.received.size >= before
    expect call.far.received == alphabet.char_list()[..call.far.received.size]
  }
}

test "whatever has happened, eight quiet seconds get the letter going again" (steps: List<Step>) {
  var call = Call.new(alphabet.repeat(100).char_list())
  for step in steps.first_items(60) { call.take_step(step) }
  before = call.far.received.size
  pass_ticks(edit call, 80, quiet)
  expect call.near.tone == call.far.tone and not call.near.is_searching()
  expect call.far.received.size > before
}

// Keeps only the noise that leaves this tone alone.
fn sparing(noise: Spectrum, tone: Tone) -> Spectrum {
  var spared = noise
  for pitch in tone.lowest()..=tone.highest() {
    if spoils(noise.pitches[pitch], tone.width) { spared.pitches[pitch] = :clear }
  }

  spared
}

test "noise that leaves the tone alone never spoils a dodge" (moves: List<(Span, Tone, Spectrum)>) {
  var call = connected()
  for (wait, target, noise) in moves {
    spared = sparing(noise, call.near.tone)
    pass_ticks(edit call, wait, spared)
    call.ask_for(target)
    pass_ticks(edit call, round_trip_ticks, spared)
    expect call.near.tone == target and call.far.tone == target
  }
}

// This judges a dodge by what the player is told, and not by the definition in dodge.stet.
test "whatever has happened, if the status gives no warning then a dodge on clear tones works" (
  steps: List<Step>,
  target: Tone,
  noise: Spectrum,
) {
  var call = connected(alphabet.repeat(100))
  for step in steps {
    call.take_step(step)
    status = link.status(call, target)
    if status.style == alarm or status.text.starts_with("Screeching") { continue }

    spared = sparing(sparing(noise, call.near.tone), call.near.asked else call.near.tone)
    round_trips = if status.text.starts_with("Asking") { 2 } else { 1 }
    var trial = copy call
    trial.ask_for(target)
    for _ in 0..round_trips * round_trip_ticks {
      if trial.near.wanted is not none { trial.tick(spared) }
    }

    expect trial.near.wanted is none and trial.near.tone == target and trial.far.tone == target
  }
}

// A jam begins at some point in a round trip, and is followed by a move and a spell of quiet.
data Trouble { calm: Span, jam: Span, dodge: Tone, after: Span, second_dodge: Tone? }

// The call as it stands after every tick and every announcement.
fn moments(troubles: [Trouble]) -> List<Call> {
  var call = Call.new(alphabet.repeat(4).char_list()), seen = List<Call>()
  for trouble in troubles {
    steps = List.filled(trouble.calm, Step.calm(1))
      + List.filled(trouble.jam, Step.burst(1))
      + [Step.ask(trouble.dodge)]
      + List.filled(trouble.after, Step.calm(1))
      + if trouble.second_dodge is some(tone) { [Step.ask(tone)] } else { [] }
    for step in steps {
      call.take_step(step)
      seen.push(call)
    }
  }

  seen
}

// Plays on until the reply that's crossing is due, and says whether the player hears it.
fn is_answered(call: Call) -> Bool {
  reply = call.inbound else return false
  var trial = copy call
  pass_ticks(edit trial, crossing_ticks - reply.ticks_crossed, quiet)
  trial.near.silence == 0
}

test "the status shows a split just when the tones differ, and no answer is about to mend that" (
  troubles: List<Trouble>,
) {
  for call in moments(troubles) {
    text = link.status(call, call.near.tone).text
    if call.near.tone != call.far.tone and not is_answered(call) {
      cry = if call.near.is_searching() { "SCREECH" } else { "SPLIT" }
      expect text.starts_with("{cry}! Mabel is on {call.far.tone}.")
    } else {
      expect not text.contains("Mabel is on")
    }
  }
}

// How long it takes the player to be moved, if nothing more gets through.
fn time_to_fall_back(call: Call) -> Duration? {
  var trial = copy call
  for _ in 0..silence_ticks {
    trial.tick(storm)
    if trial.near.tone != call.near.tone { return trial.time() - call.time() }
  }

  none
}

test "a jam counts down just when the player would be moved, and to that moment" (
  troubles: List<Trouble>,
) {
  for call in moments(troubles) {
    text = link.status(call, call.near.tone).text
    if not text.starts_with("JAMMED") { continue }
    if time_to_fall_back(call) is some(time) {
      expect text.ends_with("through. Back to 1800 Hz in {time.float_seconds().to_fixed(1)}s.")
    } else {
      expect text.ends_with("isn't getting through.")
    }
  }
}

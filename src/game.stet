// One call as the player meets it. This module knows nothing about the screen.
import ./bands { LineNumber, line_after, noise_at }
import ./call { Call }
import ./letters { letter_for }
import ./night { Night }
import ./noise { Spectrum }
import ./own_letter { Letter }
import ./tone { Tone, meeting_tone }
import ./week { Week }

pub type Phase = live | paused | delivered | hung_up | cut_off

pub type Game {
  pub readonly line: LineNumber,
  pub readonly call: Call,
  // The tone that the player is pointing at. Nothing is sent until it's announced.
  pub aim: Tone = meeting_tone,
  pub readonly phase: Phase = :live,
  // The quickest delivery on this line before this call, since it was first dialed.
  pub readonly time_to_beat: Duration? = none,
  // The week as it stood once this call had been paid for, or none for a single call.
  pub readonly week_at_start: Week? = none,
  // The player's own letter, if this call and those after it send that in place of the line's.
  pub readonly own_letter: Letter? = none,
}
  // The letter is said to be delivered just when all of it has arrived.
  claim (@phase is :delivered) == (@call.far.received == @call.near.letter)

  // A week's call has been paid for, sends tonight's letter, and takes back nothing that Mabel had.
  claim if @week_at_start is some(week) {
    week.dials > Int(week.tonight)
      and @call.near.letter == week.tonight.letter()
      and @call.far.received.size >= week.received
      and (@call.ticks > 0 or @call.far.received.size == week.received)
  }

  // It never outlasts the credit, and is cut off just when that runs out before the letter is done.
  claim if @week_at_start is some(week) {
    @call.ticks <= week.credit_ticks
      and (@phase is :cut_off) == (@call.ticks == week.credit_ticks and @phase is not :delivered)
  } else {
    @phase is not :cut_off
  }

  // Only a single call has the player's own letter, and it sends just that from start to end.
  claim if @own_letter is some(letter) { @call.near.letter == letter and @week_at_start is none }
  claim every method { @own_letter == old @own_letter }

pub fn Game.dial_single(line: LineNumber, take letter: Letter? = none) -> Game {
  claim result.call.announced.is_empty()
  claim result.own_letter == old letter
  claim if old letter is none { result.call.near.letter == letter_for(line) }

  Game { line, call: Call.new(letter else letter_for(line)), own_letter: letter }
}

// Pays for the week's next call, and starts it.
pub fn Game.dial_in_week(week: Week) -> Game {
  require week.standing() is :open
  claim result.line == week.next_line and result.phase is :live and result.call.ticks == 0
  claim result.week_at_start == week.after_dial() and result.week() == result.week_at_start
  claim result.call.announced.is_empty()

  // Mabel has just what the week's earlier calls left her with.
  claim result.call.far.received == week.tonight.letter()[..week.received]

  call = Call.new(week.tonight.letter(), kept: week.received)
  Game { line: week.next_line, call, week_at_start: week.after_dial() }
}

// The week as it stands if the call ends now. It's worked out afresh, so no call is counted twice.
pub fn Game.week(self) -> Week? {
  claim (result is none) == (@week_at_start is none)
  claim if @week_at_start is some(before) and result is some(after) {
    after.credit_ticks == before.credit_ticks - @call.ticks
      and after.time_on(before.tonight) == before.time_on(before.tonight) + @call.time()
      and @call.far.received == before.tonight.letter()[..after.received_on(before.tonight)]
  }

  @week_at_start.map(week => week.after_call(@call.ticks, @call.far.received.size))
}

// Whenever a call ends short of delivery, the next one starts with just the text that it left.
pub proof fn next_call_goes_on(game: Game, week: Week) {
  require game.phase is not :delivered and week.standing() is :open
  claim if game.week() == week {
    Game.dial_in_week(week).call.far.received == game.call.far.received
      and Game.dial_in_week(week).call.near.letter == game.call.near.letter
  }
}

// The night that the call belongs to, even once its delivery has moved the week on.
pub fn Game.night(self) -> Night? { @week_at_start?.tonight }

// The aunt's voice this many ticks from now, or none if she won't be on the line.
pub fn Game.aunt_in(self, ticks: Int) -> Spectrum? {
  night = try @night()
  aunt = try night.aunt
  aunt.voice_at(@call.ticks + ticks)
}

// The noise that will be on the line this many ticks from now. Both the screen and the call get
// their noise from here.
pub fn Game.noise_in(self, ticks: Int) -> Spectrum {
  @aunt_in(ticks) else noise_at(@line, @call.ticks + ticks)
}

pub fn Game.announce(edit self) {
  // What's announced is the player's aim, and only during a live call.
  claim @call.announced == old @call.announced + if @phase is :live { [old @aim] } else { [] }

  // Announcing costs nothing.
  claim @week() == old @week()

  if @phase is :live { @call.ask_for(@aim) }
}

pub fn Game.tick(edit self) {
  // The call stands still unless it's live.
  claim if old @phase is not :live { @call == old @call and @phase == old @phase }

  // The game never announces a move by itself.
  claim @call.announced == old @call.announced

  // A live call's clock moves on by one tick, and the call stays part of the same week.
  claim if old @phase is :live { @call.ticks == old @call.ticks + 1 }
  claim @week_at_start == old @week_at_start

  // A tick never puts the call on hold.
  claim if old @phase is :live { @phase is not :paused }

  if @phase is not :live { return }
  @call.tick(@noise_in(1))
  if @call.is_delivered() {
    @phase = :delivered
  } else if @week_at_start?.credit_ticks == @call.ticks {
    @phase = :cut_off
  }
}

pub fn Game.pause(edit self) {
  claim @call == old @call and @week_at_start == old @week_at_start
  claim @phase == if old @phase is :live { :paused } else { old @phase }

  if @phase is :live { @phase = :paused }
}

// Takes the call off hold.
pub fn Game.resume(edit self) {
  claim @call == old @call and @week_at_start == old @week_at_start

  if @phase is :paused { @phase = :live }
}

pub fn Game.is_in_progress(self) -> Bool { @phase is :live | :paused }

pub fn Game.hang_up(edit self) {
  // Hanging up costs nothing, and Mabel keeps what she has.
  claim @call == old @call and @week_at_start == old @week_at_start

  if @is_in_progress() { @phase = :hung_up }
}

// Returns a new call on the same line, which has the same noise.
pub fn Game.redialed(self) -> Game {
  claim result.own_letter == @own_letter

  var game = Game.dial_single(@line, copy @own_letter)
  game.time_to_beat = @time_to_beat
  if @phase is :delivered {
    game.time_to_beat = min(@call.time(), @time_to_beat else @call.time())
  }

  game
}

pub fn Game.on_next_line(self) -> Game {
  claim result.own_letter == @own_letter

  Game.dial_single(line_after(@line), copy @own_letter)
}

pub fn Game.received_text(self) -> Text { Text.from_chars(@call.far.received) }

// One call as the player meets it. This module knows nothing about the screen.
import ./bands { LineNumber, noise_at }
import ./call { Call }
import ./letters { letter_for }
import ./noise { Spectrum }
import ./tone { Tone, meeting_tone }

pub type Phase = undialed | live | paused | delivered | hung_up

pub type Game {
  pub readonly line: LineNumber,
  pub readonly call: Call,
  // The tone that the player is pointing at. Nothing is sent until it's announced.
  pub aim: Tone = meeting_tone,
  pub readonly phase: Phase = :live,
  // The quickest delivery on this line before this call, since it was first dialed.
  pub readonly time_to_beat: Duration? = none,
}
  // The letter is said to be delivered just when all of it has arrived.
  claim (@phase is :delivered) == (@call.far.received == @call.near.letter)

pub fn Game.new(line: LineNumber) -> Game {
  claim result.call.announced.is_empty()

  Game { line, call: Call.new(letter_for(line)) }
}

// The first call waits for the player to read the instructions.
pub fn Game.undialed(line: LineNumber) -> Game {
  var game = Game.new(line)
  game.phase = :undialed
  game
}

// The noise that will be on the line this many ticks from now. Both the screen and the call get
// their noise from here.
pub fn Game.noise_in(self, ticks: Int) -> Spectrum { noise_at(@line, @call.ticks + ticks) }

pub fn Game.announce(edit self) {
  // What's announced is the player's aim, and only during a live call.
  claim @call.announced == old @call.announced + if @phase is :live { [old @aim] } else { [] }

  if @phase is :live { @call.ask_for(@aim) }
}

pub fn Game.tick(edit self) {
  // The call stands still unless it's live.
  claim if old @phase is not :live { @call == old @call and @phase == old @phase }

  // The game never announces a move by itself.
  claim @call.announced == old @call.announced

  if @phase is not :live { return }
  @call.tick(@noise_in(1))
  if @call.is_delivered() { @phase = :delivered }
}

pub fn Game.pause(edit self) {
  if @phase is :live { @phase = :paused }
}

pub fn Game.resume(edit self) {
  if @phase is :undialed | :paused { @phase = :live }
}

pub fn Game.hang_up(edit self) {
  if @phase is :live | :paused { @phase = :hung_up }
}

// Returns a new call on the same line, which has the same noise.
pub fn Game.redialed(self) -> Game {
  var game = Game.new(@line)
  game.time_to_beat = @time_to_beat
  if @phase is :delivered {
    game.time_to_beat = min(@call.time(), @time_to_beat else @call.time())
  }

  game
}

pub fn Game.received_text(self) -> Text { Text.from_chars(@call.far.received) }

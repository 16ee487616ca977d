// A week of calls on one phone card, as it stands between two of them.
import json { Json }
import ./bands { LineNumber, line_after }
import ./night { Night, night_count }
import ./protocol { tick_length }

// A new card holds 7 minutes, and dialing costs 5 seconds.
const card_ticks = 4200
const fee_ticks = 50

pub type Ticks = Int where 0 <= it <= card_ticks
type Dials = Int where 0 <= it <= card_ticks / fee_ticks

pub type Standing = open | won | lost

pub type Week {
  // This stays at Friday once the week is won.
  pub readonly tonight: Night,
  // How much of tonight's letter Mabel has.
  pub readonly received: Size,
  // The sum of each night's calls' clocks.
  pub readonly night_ticks: [Ticks; night_count],
  pub readonly dials: Dials,
  pub readonly credit_ticks: Ticks,
  pub readonly next_line: LineNumber,
  // The most credit that a win has left, in this week or an earlier one.
  pub readonly best_ticks: Ticks?,
}
  // The credit is 7 minutes, less 5 seconds for each dial and the time of the calls.
  claim @credit_ticks == 10 * (7 * 60 - 5 * @dials) - @night_ticks.sum()

  // A night lasts until its letter is delivered, and no longer.
  claim @received <= @tonight.letter_size()
  claim @received < @tonight.letter_size() or @tonight is :friday

  // The nights are played in order, and nothing arrives without a dial and some time.
  claim every index in 0..night_count {
    if index < Int(@tonight) {
      @night_ticks[index] > 0
    } else {
      index == Int(@tonight) or @night_ticks[index] == 0
    }
  }
  claim if @received > 0 { @night_ticks[Int(@tonight)] > 0 }
  claim @dials >= Int(@tonight) + if @night_ticks[Int(@tonight)] > 0 { 1 } else { 0 }

  // A win has been counted, and the best one paid for a dial on each night.
  claim if @received == @tonight.letter_size() {
    @best_ticks is some(best) and best >= @credit_ticks
  }
  claim if @best_ticks is some(best) { best <= card_ticks - night_count * fee_ticks }

pub Week is Json { is_saved = true }

pub fn Week.new(line: LineNumber) -> Week {
  claim result.tonight == :monday and result.dials == 0
  claim result.next_line == line and result.best_ticks is none

  Week {
    tonight: :monday,
    received: 0,
    night_ticks: [0; night_count],
    dials: 0,
    credit_ticks: card_ticks,
    next_line: line,
    best_ticks: none,
  }
}

// Returns the new week that follows this one.
pub fn Week.next(self) -> Week {
  claim result.tonight == :monday and result.dials == 0
  claim result.next_line == @next_line and result.best_ticks == @best_ticks

  Week { ..Week.new(@next_line), best_ticks: @best_ticks }
}

pub fn Week.standing(self) -> Standing {
  claim (result is :won) == (@received_on(:friday) == Night.friday.letter_size())
  claim (result is :lost) == (result is not :won and @credit() <= 5s)

  if @received == @tonight.letter_size() { return :won }
  if @credit_ticks <= fee_ticks { :lost } else { :open }
}

pub fn Week.credit(self) -> Duration { tick_length * @credit_ticks }
pub fn Week.best(self) -> Duration? { @best_ticks.map(ticks => tick_length * ticks) }
pub fn Week.time_on(self, night: Night) -> Duration { tick_length * @night_ticks[Int(night)] }

// How much of this night's letter Mabel has.
pub fn Week.received_on(self, night: Night) -> Size {
  if night == @tonight { return @received }
  if Int(night) < Int(@tonight) { night.letter_size() } else { 0 }
}

// Returns the week once a call on its next line has been paid for.
pub fn Week.after_dial(self) -> Week {
  require @standing() is :open
  claim result.dials == @dials + 1 and result.credit_ticks > 0
  claim result.next_line == (@next_line + 1) % 10_000
  claim result.tonight == @tonight and result.received == @received
  claim result.night_ticks == @night_ticks and result.best_ticks == @best_ticks

  Week {
    ..self,
    dials: @dials + 1,
    credit_ticks: @credit_ticks - fee_ticks,
    next_line: line_after(@next_line),
  }
}

// Returns the week once the call that was just dialed has lasted this long, and left Mabel with
// this much of tonight's letter.
pub fn Week.after_call(self, ticks: Size, received: Size) -> Week {
  require @dials > Int(@tonight) and ticks <= @credit_ticks
  require @received <= received <= @tonight.letter_size() and (ticks > 0 or received == @received)

  // The call counts for its own night, and changes no other.
  claim every night: Night {
    result.received_on(night) == if night == @tonight { received } else { @received_on(night) }
  }

  claim every index in 0..night_count {
    result.night_ticks[index]
      == @night_ticks[index] + if index == Int(@tonight) { ticks } else { 0 }
  }

  claim result.dials == @dials and result.next_line == @next_line

  // The best week is the win that left the most credit.
  claim if result.standing() is :won and result.credit_ticks >= (@best_ticks else 0) {
    result.best_ticks == result.credit_ticks
  } else {
    result.best_ticks == @best_ticks
  }

  var week = copy self
  week.night_ticks[Int(@tonight)] += ticks
  week.credit_ticks -= ticks
  week.received = received
  if received < @tonight.letter_size() { return week }

  if @tonight.next() is some(tomorrow) {
    week.tonight = tomorrow
    week.received = 0
  } else {
    week.best_ticks = max(week.credit_ticks, @best_ticks else 0)
  }

  week
}

// Dials, and makes a call that leaves Mabel with this much.
fn Week.played(self, time: Duration, received: Size) -> Week {
  @after_dial().after_call(time.ms() / 100, received)
}

fn Week.delivered_in(self, time: Duration) -> Week { @played(time, @tonight.letter_size()) }

// Plays `start` on to this night, taking 40 seconds over each earlier one.
pub fn week_at(night: Night, line: LineNumber = 0, start: Week = Week.new(0)) -> Week {
  var week = copy start
  while week.tonight != night { week = week.delivered_in(40s) }
  Week { ..week, next_line: line }
}

// The same, and then one call that leaves this much delivered and this much credit.
pub fn week_with(
  night: Night,
  received: Size,
  credit: Duration,
  start: Week = Week.new(0),
) -> Week {
  week = week_at(night, start: start)
  week.played(week.credit() - 5s - credit, received)
}

test "a week starts on Monday with 7 minutes, and a dial costs 5 seconds and uses up a line" {
  (line, next) = each((0, 1), (9999, 0))
  week = Week.new(line)
  expect week.tonight == :monday and week.credit() == 7m and week.best() is none
  expect week.after_dial().credit() == 6m + 55s and week.after_dial().next_line == next
}

test "a night lasts until its letter is delivered, and its time is the sum of its calls" {
  first = Week.new(0).played(25s, 574)
  expect first.tonight == :monday and first.received == 574
  second = first.played(34.9s, 575)
  expect second.tonight == :tuesday and second.credit() == 5m + 50.1s
  expect Night.all.map(night => second.received_on(night)) == [575, 0, 0, 0, 0]
  expect Night.all.map(night => second.time_on(night)) == [59.9s, 0s, 0s, 0s, 0s]
}

test "5 seconds or less loses, even after a delivery, unless it was Friday's" {
  (credit, standing) = each((5.1s, Standing.open), (5s, Standing.lost), (0s, Standing.lost))
  expect week_with(:monday, 0, credit).standing() == standing
  expect week_with(:thursday, 569, credit).standing() == standing
  expect week_with(:friday, 569, credit).standing() == standing
  expect week_with(:friday, 570, credit).standing() == :won
}

test "the best week is the win that left the most credit, and a new week keeps only that and the line" {
  var week = Week.new(0)
  weeks: List<(Size, Duration, Duration?)> = [
    (569, 4s, none),
    (570, 0s, 0s),
    (569, 5s, 0s),
    (570, 30s, 30s),
    (570, 29.9s, 30s),
    (570, 30.1s, 30.1s),
  ]
  for (received, credit, best) in weeks {
    ended = week_with(:friday, received, credit, start: week)
    week = ended.next()
    expect ended.best() == best and week.best() == best
    expect Week { ..week, best_ticks: none } == Week.new(ended.next_line)
  }
}

// The weeks that this copy of the game has opened or tried to save. Any other is another copy's.
import ./week { Week }

pub shared port KnownWeeks = Memory { add, has }
default KnownWeeks = Memory {}

type Memory { weeks: List<Week> = [] }

fn Memory.add(edit self, week: Week) { @weeks.push(week) }
fn Memory.has(self, week: Week) -> Bool { @weeks.has(week) }

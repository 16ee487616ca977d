// The nights of a week. Each has its own letter, and the aunt makes the later ones harder.
import json { Json }
import ./aunt { Aunt }
import ./letters { friday_letter, monday_letter, thursday_letter, tuesday_letter, wednesday_letter }

pub const night_count = 5

pub table Night | title: Str  | text: Str        | aunt: Aunt? {
  monday        | "Monday"    | monday_letter    | none
  tuesday       | "Tuesday"   | tuesday_letter   | Aunt { period: 200, gap_reach: 1 }
  wednesday     | "Wednesday" | wednesday_letter | Aunt { period: 150, gap_reach: 1 }
  thursday      | "Thursday"  | thursday_letter  | Aunt { period: 150, gap_reach: 0 }
  friday        | "Friday"    | friday_letter    | Aunt { period: 100, gap_reach: 0 }
}

pub Night is Json

pub fn Night.letter(self) -> List<Char> { @text.char_list() }

const letter_sizes: List<Size> = Night.all.map(night => night.letter().size)

pub fn Night.letter_size(self) -> Size {
  claim result == @letter().size and result > 0

  letter_sizes[Int(self)]
}

pub fn Night.next(self) -> Night? { Night.all.get(Int(self) + 1) }

// Gathers spells into the report's entries, one for each pile that stayed awake.
import ./groups { Group }
import ./log { Frame }
import ./spells { Spell }
import ./touches { Tally }

// The spells ended alike, and the longest is first, so its frames and group are the entry's.
pub data Pile { spells: List<Spell> }

// Returns none if no contact changed twice.
pub fn Pile.busiest_contact(self) -> Tally? {
  tally = try touches.busiest(@spells.filter_map(spell => spell.busiest))
  if tally.changes >= 2 { tally } else { none }
}

// Returns the longest first.
pub fn of(spells: [Spell]) -> List<Pile> {
  longest_first = spells.sorted_by(spell => {
    (spell.first_frame - spell.last_frame, spell.first_frame, spell.object)
  })

  longest_first.group_by(ending).map((_, members) => Pile { spells: members })
}

fn ending(spell: Spell) -> (Frame, Group, Bool) { (spell.last_frame, spell.group, spell.is_going) }

// Gathers spells into the report's entries, one for each pile that stayed awake.
import ./groups { Group }
import ./log { Frame }
import ./spells { Spell }

// The spells ended alike, and the longest is first, so its frames and group are the entry's.
pub data Pile { spells: List<Spell> }

// Returns the longest first.
pub fn of(spells: [Spell]) -> List<Pile> {
  longest_first = spells.sorted_by(spell => {
    (spell.first_frame - spell.last_frame, spell.first_frame, spell.object)
  })

  longest_first.group_by(ending).map((_, members) => Pile { spells: members })
}

fn ending(spell: Spell) -> (Frame, Group, Bool) { (spell.last_frame, spell.group, spell.is_going) }

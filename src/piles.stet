// Gathers spells into the report's entries, one for each pile that stayed awake.
import ./groups { Group }
import ./log { Frame }
import ./spells { Spell }
import ./touches { Tally }

// The spells ended alike, and the longest is first, so its frames and group are the entry's.
pub data Pile { spells: List<Spell> }

// Returns none if no contact changed twice.
pub fn Pile.busiest_contact(self) -> Tally? {
  tally = try touches.busiest(@spells.filter_map(spell => spell.busiest))
  if tally.changes >= 2 { tally } else { none }
}

// Returns the longest first.
pub fn of(spells: [Spell]) -> List<Pile> {
  // Every spell is in exactly one entry, along with just the spells that ended as it did.
  claim every spell in spells { result.count(pile => pile.spells.has(spell)) == 1 }
  claim every pile in result {
    not pile.spells.is_empty() and every spell in pile.spells { spells.has(spell) }
  }

  claim every pile in result {
    every spell in spells {
      pile.spells.has(spell) == (ending(spell) == ending(pile.spells[0]))
    }
  }

  gather(spells.sorted_by(spell => {
    (spell.first_frame - spell.last_frame, spell.first_frame, spell.object)
  }))
}

// Keeps the spells in their order, and puts each entry where its first spell was.
fn gather(spells: [Spell]) -> List<Pile> {
  claim every spell in spells { result.count(pile => pile.spells.has(spell)) == 1 }
  claim every pile in result {
    not pile.spells.is_empty()
      and pile.spells == spells.filter(spell => ending(spell) == ending(pile.spells[0]))
  }

  by_ending = spells.group_by(spell => ending(spell))
  piles = by_ending.map((_, members) => Pile { spells: members })

  // A spell is in the entry at its ending's place in the map.
  prove every spell in spells { piles.count(pile => pile.spells.has(spell)) == 1 } by {
    place = by_ending.position(ending(spell)) else 0
    prove piles[place].spells.has(spell)
  }

  piles
}

fn ending(spell: Spell) -> (Frame, Group, Bool) { (spell.last_frame, spell.group, spell.is_going) }

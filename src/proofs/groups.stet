// Lemmas that show why no group is ever in two pieces.
part of groups

// After some contacts or objects are taken away, it's enough to look at the loose ends they leave.
pub proof fn whole_if_ends_are_linked(
  before: Groups,
  had: Contacts,
  after: Groups,
  contacts: Contacts,
  ends: [Id],
) {
  require before.are_whole(had), after.follow(contacts)
  require every x: Id, y: Id {
    if after.are_together(x, y) { before.are_together(x, y) }
  }

  require every a: Id, b: Id {
    if had.has(a, b) and after.group_of.has(a) and before.group_of.has(b) {
      ends.has(a) or (contacts.has(a, b) and after.group_of.has(b))
    }
  }

  require every a in ends {
    every b in ends {
      if after.are_together(a, b) { after.are_linked(contacts, a, b) }
    }
  }

  claim after.are_whole(contacts)

  prove every x: Id, y: Id, side: SpecSet<Id> {
    if after.are_together(x, y) and after.cuts_no_contact(contacts, side) {
      side.has(x) == side.has(y)
    }
  } by {
    // The group's loose ends are all on one side, so what's on the other was cut off before too.
    end_side = ends.any(end => after.are_together(end, x) and side.has(end))
    prove every end in ends {
      if after.are_together(end, x) { side.has(end) == end_side }
    }

    rest = SpecSet.of(after.group_of.keys())
      .filter(id => after.are_together(id, x) and side.has(id) != end_side)
    prove every id: Id {
      rest.has(id) == (after.are_together(id, x) and side.has(id) != end_side)
    }

    prove before.cuts_no_contact(had, rest)
  }
}

proof fn linked_are_together(groups: Groups, contacts: Contacts, x: Id, y: Id) {
  require groups.follow(contacts), groups.group_of.has(x), groups.are_linked(contacts, x, y)
  claim groups.are_together(x, y)

  pile = SpecSet.of(groups.group_of.keys()).filter(id => groups.are_together(id, x))
  prove groups.cuts_no_contact(contacts, pile)
}

pub proof fn whole_after_join(
  before: Groups,
  had: Contacts,
  after: Groups,
  contacts: Contacts,
  a: Id,
  b: Id,
) {
  require before.are_whole(had), contacts.has(a, b)
  require every id: Id { before.group_of.has(id) == after.group_of.has(id) }
  require every x: Id, y: Id {
    if had.has(x, y) { contacts.has(x, y) }
  }

  require every x: Id, y: Id {
    if after.are_together(x, y) and not before.are_together(x, y) {
      (before.are_together(x, a) and before.are_together(y, b))
        or (before.are_together(x, b) and before.are_together(y, a))
    }
  }

  claim after.are_whole(contacts)

  prove every x: Id, y: Id, side: SpecSet<Id> {
    if after.are_together(x, y) and after.cuts_no_contact(contacts, side) {
      side.has(x) == side.has(y)
    }
  } by {
    prove before.cuts_no_contact(had, side)
  }
}

// Fewer contacts still hold each group together, if they hold together all that the others joined.
pub proof fn whole_if_pieces_are(
  groups: Groups,
  had: Contacts,
  pieces: Groups,
  contacts: Contacts,
) {
  require groups.are_whole(had), pieces.follow(had), pieces.are_whole(contacts)
  require every id: Id { pieces.group_of.has(id) == groups.group_of.has(id) }
  claim groups.are_whole(contacts)

  prove every x: Id, y: Id {
    if groups.are_together(x, y) { pieces.are_together(x, y) }
  } by {
    prove pieces.are_linked(had, x, y)
    linked_are_together(pieces, had, x, y)
  }
}

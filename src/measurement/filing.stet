// Where each of a run's raw readings is filed. A reading is known here by its index in the run, and
// is at first filed under the name that it was logged with.
pub module

import ./runs { Name, Slot }

// A name's withdrawals are counted from 1, leaving out those that have been undone.
pub type Place = under(step: Name) | withdrawn(step: Name, withdrawal: Size)

pub fn Place.name(self) -> Str {
  match self {
    :under(step) | :withdrawn(step, _) => step
  }
}

// Of the readings that have the same label, the newest has replaced the others.
pub data Label { place: Place, slot: Slot }

// The readings in one place.
data Group { members: List<Size> = [], newest: Map<Slot, Size> = Map() }

fn Group.join(edit self, other: Group) {
  claim @members == old @members + other.members
  claim every slot: Slot {
    @newest.get(slot) == (other.newest.get(slot) else (old @newest).get(slot))
  }

  @members.extend(other.members)
  for slot, at in other.newest { @newest[slot] = at }
}

pub type Filing {
  pub readonly labels: List<Label> = [],  // one for each reading
  groups: Map<Place, Group> = Map(),
}
  claim every at, label in @labels {
    @groups.get(label.place) is some(group)
      and group.members.has(at)
      and group.newest.get(label.slot) is some(newest)
      and at <= newest
  }

  claim every place, group in @groups {
    not group.members.is_empty()
      and every at in group.members { at < @labels.size and @labels[at].place == place }
  }

  claim every place, group in @groups {
    every slot, at in group.newest { at < @labels.size and @labels[at] == Label { place, slot } }
  }

pub fn Filing.new() -> Filing {
  claim result.labels.is_empty()

  Filing {}
}

// Returns the index of the last reading with this place and slot.
pub fn Filing.newest(self, place: Place, slot: Slot) -> Size? {
  claim result == @labels.find_last_where(label => label == Label { place, slot })

  group = try @groups.get(place)
  group.newest.get(slot)
}

pub fn Filing.is_empty(self, place: Place) -> Bool {
  claim result == not @labels.any(label => label.place == place)

  not @groups.has(place)
}

// Returns the slots that have a reading in this place.
pub fn Filing.slots_in(self, place: Place) -> List<Slot> {
  claim every slot: Slot { result.has(slot) == @labels.has(Label { place, slot }) }

  group = @groups.get(place) else return []
  group.newest.keys()
}

spec fn is_shared(labels: [Label], one: Place, other: Place, slot: Slot) -> Bool {
  labels.has(Label { place: one, slot }) and labels.has(Label { place: other, slot })
}

// Returns a slot that has a reading in both places, if any does.
pub fn Filing.shared_slot(self, one: Place, other: Place) -> Slot? {
  claim if result is some(slot) {
    is_shared(@labels, one, other, slot)
  } else {
    every slot: Slot { not is_shared(@labels, one, other, slot) }
  }

  @slots_in(one).first_where(slot => @newest(other, slot) is not none)
}

// Files the run's next reading.
pub fn Filing.add(edit self, take label: Label) {
  claim @labels == old @labels + [label]

  at = @labels.size
  edit group = @groups.get_or_insert(label.place, Group {})
  group.members.push(at)
  group.newest[label.slot] = at
  @labels.push(label)
}

// Moves every reading in one place to another, where they join any that it has.
pub fn Filing.move(edit self, from: Place, to: Place) {
  proved require from != to
  proved require every slot: Slot { not is_shared(@labels, from, to, slot) }

  claim @labels.size == old @labels.size and every at, label in old @labels {
    @labels[at] == if label.place == from { Label { ..label, place: to } } else { label }
  }

  moved = @groups.swap_remove(from) else return
  for done, member in moved.members {
    invariant @labels.size == old @labels.size and every at, label in old @labels {
      @labels[at]
        == if moved.members[..done].has(at) { Label { ..label, place: to } } else { label }
    }

    @labels[member].place = to
  }

  @groups.get_or_insert(to, Group {}).join(moved)
}

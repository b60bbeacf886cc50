// The changes that the clerk can make to an open sheet.
part of sheet

// A piece is known by its position in `picks`, which only `resize` can move.
pub type Change =
  | toggle(at: Size, fault: Fault)
  | pass(at: Size)
  | measure(at: Size, quantity: Quantity, value: Amount?)
  | clear(at: Size)
  | note(at: Size, text: Text)
  | correct(delivery: Delivery, history: History)
  | adopt(requirements: Requirements)
  | resize(lot: Lot, bands: Bands)

spec fn Change.is_about(self, piece: Int) -> Bool {
  match self {
    :toggle(at, _) | :pass(at) | :measure(at, _, _) | :clear(at) | :note(at, _) => at == piece
    :correct(_, _) | :adopt(_) | :resize(_, _) => false
  }
}

// What a change does to the piece that it's about.
spec fn Change.turns(self, was: Entry, now: Entry) -> Bool {
  match self {
    :toggle(_, ticked) => {
      not now.is_passed
        and now.note == was.note
        and now.readings == was.readings
        and (every fault: Fault {
          (now.faults.has(fault) != was.faults.has(fault)) == (fault == ticked)
        })
    }
    :pass(_) => now == Entry { ..was, is_passed: was.faults.is_empty() }
    :measure(_, quantity, value) => {
      now == Entry { ..was, readings: now.readings }
        and (every other: Quantity {
          now.reading(other) == if other == quantity { value } else { was.reading(other) }
        })
    }
    :clear(_) => now == Entry {}
    :note(_, text) => now == Entry { ..was, note: text }
    :correct(_, _) | :adopt(_) | :resize(_, _) => now == was
  }
}

pub fn Sheet.apply(edit self, change: Change) {
  spec is_resized = old @is_open
    and change is :resize(lot, bands)
    and lot != old @lot
    and old @refusal(lot, bands) is none
  claim is_resized or (@picks == old @picks and @lot == old @lot and @band == old @band)
  claim if not old @is_open { identical(self, old self) }

  // A change lands on the piece that it names, and leaves every other piece's entry alone.
  claim is_resized or every at, was in old @entries {
    if old @is_open and change.is_about(at) {
      change.turns(was, @entries[at])
    } else {
      @entries[at] == was
    }
  }

  // New details or requirements change only those, and a change to a piece leaves them alone.
  claim if old @is_open and change is :correct(delivery, history) {
    identical(self, Sheet { ..old self, delivery, history })
  } else if old @is_open and change is :adopt(requirements) {
    identical(self, Sheet { ..old self, requirements })
  } else {
    is_resized or identical(self, Sheet { ..old self, entries: @entries })
  }

  claim if is_resized and change is :resize(lot, bands) { @is_resized_from(old self, lot, bands) }

  // What was signed stays.
  claim @records == old @records and @signed == old @signed

  // A piece never comes to count as looked over unless the clerk passes it or ticks a fault on it.
  claim is_resized or every at, was in old @entries {
    if not was.is_looked_over() and @entries[at].is_looked_over() {
      change == :pass(at) or (change is :toggle(ticked, _) and ticked == at)
    }
  }

  // Nothing passes a piece but the clerk's passing that very piece.
  claim is_resized or every at, was in old @entries {
    if @entries[at].is_passed { was.is_passed or change == :pass(at) }
  }

  // Nothing supplies or overrules a reading but her measuring or clearing that very piece.
  claim is_resized or every at, was in old @entries {
    @entries[at].readings == was.readings
      or change == :clear(at)
      or (change is :measure(measured, _, _) and measured == at)
  }

  if not @is_open { return }
  match change {
    :toggle(at, fault) => @entries[at].toggle(fault)
    :pass(at) => @entries[at].pass()
    :measure(at, quantity, value) => @entries[at].measure(quantity, value)
    :clear(at) => @entries[at] = Entry {}
    :note(at, text) => @entries[at].note = text
    :correct(delivery, history) => (@delivery, @history) = (delivery, history)
    :adopt(requirements) => @requirements = requirements
    :resize(lot, bands) => if lot != @lot and @refusal(lot, bands) is none { @resize(lot, bands) }
  }
}

// The sheet as it would be, so that a verdict can be told before it's made so.
pub fn Sheet.after(self, changes: [Change]) -> Sheet {
  var changed = copy self
  for change in changes { changed.apply(change) }
  changed
}

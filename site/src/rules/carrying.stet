// Makes a supplier's list of results agree with the records that have been issued.
import ./sheet { Hold }
import ./switching { History, Outcome, PastLot }

// What a sheet's last record counts as for its supplier.
pub data Recorded { sheet: Int, outcome: Outcome, hold: Hold? }
  where outcome == :rejected or hold is none

pub fn Recorded.lot(self) -> PastLot {
  claim result.outcome == @outcome and result.sheet == @sheet

  PastLot { outcome: @outcome, sheet: @sheet, tightens: @hold?.level == :tightened }
}

// Where a result counts in a list. Results are in order of `sheet`, and one that `is_behind` that
// sheet follows the sheet's own result. One that `is_last` ends the next sheet's list.
pub data Place { sheet: Int, is_behind: Bool = false, is_last: Bool = false }

Place is Ordered

// A result counts at its own number, unless it's held. One that was held before sheet `newest` was
// drawn counts just behind the sheets that had been drawn by then. One that has been held since
// stays the supplier's latest result until another sheet is drawn, and lists it.
pub fn Recorded.place(self, newest: Int) -> Place {
  hold = @hold else return Place { sheet: @sheet }
  if hold.newest_sheet < newest {
    Place { sheet: hold.newest_sheet, is_behind: true }
  } else {
    Place { sheet: @sheet, is_last: true }
  }
}

spec fn from_sheets(lots: [PastLot]) -> [PastLot] { lots.filter(lot => lot.sheet is not none) }

spec fn by_hand(lots: [PastLot]) -> [PastLot] { lots.filter(lot => lot.sheet is none) }

spec fn times_listed(lots: [PastLot], number: Int) -> Int { lots.count(lot => lot.sheet == number) }

spec fn times_recorded(all: [Recorded], number: Int) -> Int {
  all.count(one => one.sheet == number)
}

spec fn all_come_from(lots: [PastLot], all: [Recorded]) -> Bool {
  every lot in lots {
    lot.sheet is none or any one in all { lot == one.lot() }
  }
}

// `history` has what was entered by hand, each record's result just once, and nothing else.
pub spec fn carries(history: History, entered: History, all: [Recorded]) -> Bool {
  history.start == entered.start
    and by_hand(history.lots) == by_hand(entered.lots)
    and all_come_from(history.lots, all)
    and every number: Int {
      sheets = times_recorded(all, number)
      sheets > 1 or times_listed(history.lots, number) == sheets
    }
}

spec fn is_held(all: [Recorded], number: Int) -> Bool {
  any one in all { one.sheet == number and one.hold is not none }
}

// The sheets' results are in order of their numbers, apart from any rejections that are held.
pub spec fn is_in_order(lots: [PastLot], all: [Recorded]) -> Bool {
  every later, second in from_sheets(lots) {
    every first in from_sheets(lots)[..later] {
      if first.sheet is some(a) and second.sheet is some(b) {
        a <= b or is_held(all, a) or is_held(all, b)
      }
    }
  }
}

// The list for the sheet that's drawn after `newest`. It's the list for `newest` itself, except
// that the rejections that have been held since come last, even after results entered by hand.
pub fn listed_for_next_sheet(history: History, all: [Recorded], newest: Int) -> History {
  claim carries(result, history, all)
  claim is_in_order(result.lots, all)
  claim every one in all {
    if one.place(newest).is_last { result.upholds(one.lot()) }
  }

  in_place = all.filter(one => not one.place(newest).is_last)
  last = all.filter(one => one.place(newest).is_last)
  settled = listed_for_sheet(history, in_place, newest)
  held = lots_of(last)
  whole = settled.followed_by(held)

  // The two lists have each record's result once between them.
  prove every one in all {
    if one.place(newest).is_last { held.has(one.lot()) }
  }

  prove all_come_from(settled.lots, all)
  prove every number: Int {
    times_listed(whole.lots, number)
        == times_listed(settled.lots, number) + times_listed(held, number)
      and times_recorded(in_place, number) + times_recorded(last, number)
        == times_recorded(all, number)
  }

  // Only held rejections were moved to the end, and those may be out of order.
  proof held_ones_keep_the_order(settled.lots, held, in_place, all)
  whole
}

// The list for sheet `newest`, with `history`'s results that were entered by hand, and the records'
// in place of the rest. A rejection that has been held since its draw stays at its own number.
pub fn listed_for_sheet(history: History, all: [Recorded], newest: Int) -> History {
  claim carries(result, history, all) and is_in_order(result.lots, all)

  ordered = all.sorted_by(one => one.place(newest))
  recorded = lots_of(ordered)
  lots = woven(history.lots, recorded)

  // Sorting and weaving neither lose a result nor repeat one.
  prove all_come_from(recorded, all)
  prove all_come_from(lots, all)
  prove every number: Int { times_listed(lots, number) == times_recorded(all, number) } by {
    counts_from_sheets(lots, number)
    permutation_filter(ordered, all, one => one.sheet == number)
  }

  // A result that isn't held was sorted by its own number.
  prove every later in 0..ordered.size {
    every earlier in 0..later {
      ordered[earlier].sheet <= ordered[later].sheet
        or ordered[earlier].hold is not none
        or ordered[later].hold is not none
    }
  }

  prove every one in ordered { one.hold is none or is_held(all, one.sheet) }
  prove is_in_order(recorded, all)
  History { ..history, lots }
}

// A result that was entered by hand stays after every sheet that was listed before it.
fn woven(listed: [PastLot], recorded: [PastLot]) -> List<PastLot> {
  proved require every lot in recorded { lot.sheet is not none }
  claim by_hand(result) == by_hand(listed) and from_sheets(result) == recorded

  numbers = Set.of(recorded.map(lot => lot.sheet))
  var lots = List<PastLot>(), counted: Size = 0
  for done, lot in listed {
    invariant by_hand(lots) == by_hand(listed[..done])
    invariant counted <= recorded.size and from_sheets(lots) == recorded[..counted]

    if lot.sheet is none {
      lots.push(lot)
    } else if numbers.position(lot.sheet) is some(at) and at >= counted {
      lots.extend(recorded[counted..at + 1])
      counted = at + 1
    }
  }

  lots + recorded[counted..]
}

fn lots_of(all: [Recorded]) -> List<PastLot> {
  claim every number: Int { times_listed(result, number) == times_recorded(all, number) }
  claim by_hand(result).is_empty() and all_come_from(result, all)

  all.map(one => one.lot())
}

proof fn counts_from_sheets(lots: [PastLot], number: Int) {
  claim times_listed(from_sheets(lots), number) == times_listed(lots, number)
}

proof fn held_ones_keep_the_order(
  settled: [PastLot],
  held: [PastLot],
  in_place: [Recorded],
  all: [Recorded],
) {
  require is_in_order(settled, in_place) and every one in in_place { all.has(one) }
  require every lot in held { lot.sheet is some(number) and is_held(all, number) }
  claim is_in_order(settled + held, all)
}

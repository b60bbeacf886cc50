// Makes a supplier's list of results agree with the records that have been issued.
import ./sheet { Hold }
import ./switching { History, Outcome, PastLot }

// What a sheet's last record counts as for its supplier.
pub data Recorded { sheet: Int, outcome: Outcome, hold: Hold? }
  where outcome == :rejected or hold is none

pub fn Recorded.lot(self) -> PastLot {
  claim result.outcome == @outcome and result.sheet == @sheet

  PastLot { outcome: @outcome, sheet: @sheet, tightens: @hold?.level == :tightened }
}

// A held rejection stays the newest result until another sheet is drawn, and lists it.
pub fn Recorded.comes_last(self, newest: Int) -> Bool {
  @hold is some(hold) and hold.newest_sheet >= newest
}

spec fn by_hand(lots: [PastLot]) -> [PastLot] { lots.filter(lot => lot.sheet is none) }

spec fn times_listed(lots: [PastLot], number: Int) -> Int { lots.count(lot => lot.sheet == number) }

spec fn times_recorded(all: [Recorded], number: Int) -> Int {
  all.count(one => one.sheet == number)
}

spec fn all_come_from(lots: [PastLot], all: [Recorded]) -> Bool {
  every lot in lots {
    lot.sheet is none or any one in all { lot == one.lot() }
  }
}

// `history` has what was entered by hand, each record's result just once, and nothing else.
pub spec fn carries(history: History, entered: History, all: [Recorded]) -> Bool {
  history.start == entered.start
    and by_hand(history.lots) == by_hand(entered.lots)
    and all_come_from(history.lots, all)
    and every number: Int {
      sheets = times_recorded(all, number)
      sheets > 1 or times_listed(history.lots, number) == sheets
    }
}

spec fn is_held(all: [Recorded], number: Int) -> Bool {
  any one in all { one.sheet == number and one.hold is not none }
}

// The sheets' results are in order of their numbers, apart from any rejections that are held.
pub spec fn is_in_order(lots: [PastLot], all: [Recorded]) -> Bool {
  every later in 0..lots.size {
    every earlier in 0..later {
      if lots[earlier].sheet is some(first) and lots[later].sheet is some(second) {
        first <= second or is_held(all, first) or is_held(all, second)
      }
    }
  }
}

// Keeps the results that were entered by hand, and makes the rest agree with the records.
pub fn updated(history: History, all: [Recorded], newest: Int) -> History {
  claim carries(result, history, all)
  claim is_in_order(result.lots, all)
  claim every one in all {
    if one.comes_last(newest) { result.upholds(one.lot()) }
  }

  in_place = all.filter(one => not one.comes_last(newest))
  last = all.filter(one => one.comes_last(newest))
  prove every number: Int {
    times_recorded(in_place, number) + times_recorded(last, number) == times_recorded(all, number)
  } by {
    counts_split(all, newest, number)
  }

  (listed, unlisted) = refreshed(history, in_place)
  settled = History { ..listed, lots: listed.lots + unlisted }
  prove carries(settled, history, in_place)

  held = lots_of(last)
  prove every one in all {
    if one.comes_last(newest) { held.has(one.lot()) }
  }

  prove all_come_from(settled.lots, all)
  prove all_come_from(held, all)
  whole = settled.followed_by(held)
  prove by_hand(whole.lots) == by_hand(settled.lots) + by_hand(held)
  prove all_come_from(whole.lots, all)
  prove every number: Int {
    times_listed(whole.lots, number)
      == times_listed(settled.lots, number) + times_recorded(last, number)
  }

  whole
}

// Makes the results that a history lists agree with the records, and returns the others apart.
pub fn refreshed(history: History, all: [Recorded]) -> (History, List<PastLot>) {
  claim result.0.start == history.start and by_hand(result.0.lots) == by_hand(history.lots)
  claim by_hand(result.1).is_empty()
  claim all_come_from(result.0.lots, all) and all_come_from(result.1, all)
  claim every number: Int {
    sheets = times_recorded(all, number)
    sheets > 1 or times_listed(result.0.lots, number) + times_listed(result.1, number) == sheets
  }

  var lots = List<PastLot>(), unlisted = Map.of(all, one => (one.sheet, one.lot()))
  for done, lot in history.lots {
    invariant by_hand(lots) == by_hand(history.lots[..done]) and all_come_from(lots, all)
    invariant every number, waiting in unlisted {
      any one in all { one.sheet == number and waiting == one.lot() }
    }

    // A record leaves `unlisted` as it's listed, so it can't be listed twice.
    invariant every number: Int {
      is_listed = (any one in all { one.sheet == number }) and not unlisted.has(number)
      times_listed(lots, number) == if is_listed { 1 } else { 0 }
    }

    match lot.sheet {
      none => lots.push(lot)
      some(number) => if unlisted.swap_remove(number) is some(current) { lots.push(current) }
    }
  }

  others = all.filter(one => unlisted.has(one.sheet))
  prove every number: Int {
    times_recorded(others, number)
      == if unlisted.has(number) { times_recorded(all, number) } else { 0 }
  } by {
    counts_kept(all, unlisted, number)
  }

  (History { start: history.start, lots }, lots_of(others))
}

fn lots_of(all: [Recorded]) -> List<PastLot> {
  claim every number: Int { times_listed(result, number) == times_recorded(all, number) }
  claim by_hand(result).is_empty() and all_come_from(result, all)

  all.map(one => one.lot())
}

proof fn counts_split(all: [Recorded], newest: Int, number: Int) {
  claim times_recorded(all.filter(one => not one.comes_last(newest)), number)
      + times_recorded(all.filter(one => one.comes_last(newest)), number)
    == times_recorded(all, number)
}

proof fn counts_kept(all: [Recorded], kept: Map<Int, PastLot>, number: Int) {
  claim times_recorded(all.filter(one => kept.has(one.sheet)), number)
    == if kept.has(number) { times_recorded(all, number) } else { 0 }
}

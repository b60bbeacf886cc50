// Correcting a lot's quantities.
part of sheet

// The quantities that were entered on Receive.
pub fn Sheet.first_lot(self) -> Lot { @earlier.first()?.lot else @lot }

fn Sheet.pieces(self) -> List<Piece> {
  List.filled_by(@picks.size, at => Piece { pick: @picks[at], entry: @entries[at] })
}

pub fn Sheet.worked(self) -> List<Piece> { @pieces().filter(piece => piece.is_worked()) }

// Why the cartons that were drawn won't do for other quantities. Only a sheet whose cartons an
// earlier version swapped can have work `outside_the_draw`.
pub type Refusal =
  | lacks_carton(Int)
  | lacks_piece(Pick)
  | gains_cartons
  | opens_more(planned: Int)
  | holds_too_few(held: Int, needed: Int)
  | outside_the_draw(Pick)

// Only a changed size takes the plan's band as it is now.
fn Sheet.band_for(self, lot: Lot, bands: Bands) -> Band {
  if lot.size == @lot.size { @band } else { bands.covering(lot.size) }
}

// The sheet's present quantities are never refused, so that its other details can be corrected.
pub fn Sheet.refusal(self, lot: Lot, bands: Bands) -> Refusal? {
  spec drawn = @drawn_cartons()
  spec own = if lot.size == @lot.size { @band } else { bands.covering(lot.size) }
  spec will_do = (every carton in drawn { carton <= lot.cartons() })
    and (every piece in @worked() { lot.has(piece.pick) and drawn.has(piece.pick.carton) })
    and lot.cartons() <= @first_lot().cartons()
    and drawn.size >= min(own.cartons, min(lot.cartons(), own.most_pieces(lot.size)))
    and lot.held_by(drawn.keys()) >= own.most_pieces(lot.size)
  claim (result is none) == (lot == @lot or will_do)

  if lot == @lot { return none }
  (cartons, worked) = (@drawn_cartons().keys(), @worked().map(piece => piece.pick))
  if cartons.filter(it => it > lot.cartons()).min() is some(carton) { return :lacks_carton(carton) }
  if worked.first_where(it => not lot.has(it)) is some(pick) { return :lacks_piece(pick) }
  if lot.cartons() > @first_lot().cartons() { return :gains_cartons }

  band = @band_for(lot, bands)
  (held, needed) = (lot.held_by(cartons), band.most_pieces(lot.size))
  planned = min(band.cartons, min(lot.cartons(), needed))
  if cartons.size < planned { return :opens_more(planned) }
  if held < needed { return :holds_too_few(held, needed) }
  :outside_the_draw(try worked.first_where(it => not cartons.has(it.carton)))
}

// What correcting the quantities of `was` to `lot` does.
spec fn Sheet.is_resized_from(self, was: Sheet, lot: Lot, bands: Bands) -> Bool {
  band = if lot.size == was.lot.size { was.band } else { bands.covering(lot.size) }
  identical(self, Sheet {
    ..was,
    lot,
    band,
    picks: @picks,
    entries: @entries,
    earlier: @earlier,
    kept_cartons: @kept_cartons,
  })
    and @first_lot() == was.first_lot()
    // Every entry stays with its own piece, and none is made up.
    and is_permutation(@worked(), was.worked())
    and (not all_differ(was.picks) or all_differ(@picks))
    // The sheet has only the lot's pieces, and whatever the level, uses the worked ones first.
    and every at, pick in @picks {
      lot.has(pick) and (@entries[at] != Entry {}) == (at < was.worked().size)
    }
}

// Going back to quantities that the sheet had before starts from the pieces that it had then.
fn Sheet.resize(edit self, lot: Lot, bands: Bands) {
  proved require @is_open and lot != @lot and @refusal(lot, bands) is none
  claim @is_resized_from(old self, lot, bands)

  (asked, worked) = (trays.required(self), @worked())
  present = Drawn {
    lot: @lot,
    asked: @picks[..asked],
    others: @picks[asked..],
    worked: worked.map(piece => piece.pick),
  }

  was = @earlier.last_where(drawn => drawn.lot == lot) else present
  (band, cartons) = (@band_for(lot, bands), @drawn_cartons())
  drawn = redeal(was, cartons, lot, band.cartons, band.most_pieces(lot.size))
  ordered = as_drawn(worked, was)
  prove if all_differ(@picks) { @pieces().all_distinct(piece => piece.pick) }
  prove if all_differ(@picks) { worked.all_distinct(piece => piece.pick) }
  proof permutation_distinct(ordered, worked, piece => piece.pick)
  prove every piece in worked { lot.has(piece.pick) and cartons.has(piece.pick.carton) }
  prove every piece in ordered { lot.has(piece.pick) and cartons.has(piece.pick.carton) }
  pieces = laid_out(ordered, drawn)
  prove every piece in pieces { lot.has(piece.pick) and cartons.has(piece.pick.carton) }
  @earlier.push(present)
  (@lot, @band, @kept_cartons) = (lot, band, cartons.keys())
  (@picks, @entries) = (pieces.map(piece => piece.pick), pieces.map(piece => piece.entry))
  prove @pieces() == pieces
  prove is_permutation(@worked(), worked)
}

// Correcting the quantities loses no pass, tick, reading or note, and every fault still counts.
pub proof fn a_resize_loses_nothing(was: Sheet, now: Sheet, lot: Lot, bands: Bands) {
  require now.is_resized_from(was, lot, bands)
  claim every at, entry in was.entries {
    entry == Entry {}
      or any to, pick in now.picks { pick == was.picks[at] and now.entries[to] == entry }
  }

  claim every severity: Severity {
    now.grades().count_of(:faulty(severity)) == was.grades().count_of(:faulty(severity))
  }

  prove every severity: Severity {
    now.grades().count_of(:faulty(severity)) == was.grades().count_of(:faulty(severity))
  } by {
    // Both sheets have the same worked pieces, and those have all of the faults.
    faults_are_on_worked_pieces(was, severity)
    faults_are_on_worked_pieces(now, severity)
  }
}

proof fn faults_are_on_worked_pieces(sheet: Sheet, severity: Severity) {
  spec measurements = sheet.measurements()
  claim sheet.grades().count_of(:faulty(severity))
    == sheet.worked().count(piece => piece.entry.grade(measurements) == :faulty(severity))

  prove sheet.grades() == sheet.pieces().map(piece => piece.entry.grade(measurements))
  prove every piece in sheet.pieces() {
    piece.is_worked() or piece.entry.grade(measurements) != :faulty(severity)
  }
}

// A correction gets a lot accepted only if enough of that lot's own pieces had been examined.
pub proof fn a_resize_skips_no_piece(was: Sheet, now: Sheet, lot: Lot, bands: Bands) {
  require now.is_resized_from(was, lot, bands) and lot.size != was.lot.size

  spec planned = bands.covering(lot.size).scheme(was.level())
  spec examined =
    was.worked().count(piece => lot.has(piece.pick) and piece.entry.is_examined(was.measurements()))
  claim if now.verdict() is :accepted(stage) {
    examined >= min(lot.size, if stage == :first { planned.first } else { planned.total() })
  }

  if now.verdict() is :accepted(stage) {
    spec needed = if stage == :first { now.scheme().first } else { now.scheme().total() }
    spec measurements = was.measurements()
    prove needed == min(lot.size, if stage == :first { planned.first } else { planned.total() })
    prove every piece in now.pieces()[..needed] {
      piece.is_worked() and lot.has(piece.pick) and piece.entry.is_examined(measurements)
    }

    filter_all(now.pieces()[..needed], piece => piece.is_worked())
    filter_join(now.pieces()[..needed], now.pieces()[needed..], piece => piece.is_worked())
    prove now.worked().count(piece => lot.has(piece.pick) and piece.entry.is_examined(measurements))
      >= needed
    permutation_filter(
      now.worked(),
      was.worked(),
      piece => lot.has(piece.pick) and piece.entry.is_examined(measurements),
    )
  }
}

// Correcting a lot's quantities. `refusal` decides whether the drawn cartons will do for the new
// lot. If they will, `resize` has `redeal` choose its pieces from them, and `laid_out` put the
// clerk's work back on those. What's proved about a correction is at the end.
part of sheet

// A draw as it stood just before its lot was corrected: the pieces that the clerk had been asked
// for, and then the others. `worked` has those of both kinds that she had worked on.
pub data Drawn { lot: Lot, asked: List<Pick>, others: List<Pick>, worked: List<Pick> = [] }

// The quantities that were entered on Receive.
pub fn Sheet.first_lot(self) -> Lot { @earlier.first()?.lot else @lot }

data Piece { pick: Pick, entry: Entry }

// Even a note, or a reading that counts for nothing now, is work that mustn't be lost.
fn Piece.is_worked(self) -> Bool { @entry != Entry {} }

fn Sheet.pieces(self) -> List<Piece> {
  List.filled_by(@picks.size, at => Piece { pick: @picks[at], entry: @entries[at] })
}

fn Sheet.worked(self) -> List<Piece> { @pieces().filter(piece => piece.is_worked()) }

// Why the cartons that were drawn won't do for other quantities. Only a sheet whose cartons an
// earlier version swapped can have work `outside_the_draw`.
pub type Refusal =
  | lacks_carton(Int)
  | lacks_piece(Pick)
  | gains_cartons
  | opens_more(planned: Int)
  | holds_too_few(held: Int, needed: Int)
  | outside_the_draw(Pick)

// The sheet's present quantities are never refused, so that its other details can be corrected.
pub fn Sheet.refusal(self, lot: Lot, bands: Bands) -> Refusal? {
  spec drawn = @drawn_cartons()
  spec own = if lot.size == @lot.size { @band } else { bands.covering(lot.size) }
  spec will_do = (every carton in drawn { carton <= lot.cartons() })
    and (every piece in @worked() { lot.has(piece.pick) and drawn.has(piece.pick.carton) })
    and lot.cartons() <= @first_lot().cartons()
    and drawn.size >= min(own.cartons, min(lot.cartons(), own.most_pieces(lot.size)))
    and lot.held_by(drawn.keys()) >= own.most_pieces(lot.size)
  claim (result is none) == (lot == @lot or will_do)

  if lot == @lot { return none }
  (cartons, worked) = (@drawn_cartons().keys(), @worked().map(piece => piece.pick))
  if cartons.filter(it => it > lot.cartons()).min() is some(carton) { return :lacks_carton(carton) }
  if worked.first_where(it => not lot.has(it)) is some(pick) { return :lacks_piece(pick) }
  if lot.cartons() > @first_lot().cartons() { return :gains_cartons }

  band = @band_for(lot, bands)
  (held, needed) = (lot.held_by(cartons), band.most_pieces(lot.size))
  planned = min(band.cartons, min(lot.cartons(), needed))
  if cartons.size < planned { return :opens_more(planned) }
  if held < needed { return :holds_too_few(held, needed) }
  :outside_the_draw(try worked.first_where(it => not cartons.has(it.carton)))
}

// Only a changed size takes the plan's band as it is now.
fn Sheet.band_for(self, lot: Lot, bands: Bands) -> Band {
  if lot.size == @lot.size { @band } else { bands.covering(lot.size) }
}

fn Sheet.resize(edit self, lot: Lot, bands: Bands) {
  proved require @is_open and lot != @lot and @refusal(lot, bands) is none
  claim @is_resized_from(old self, lot, bands)

  (asked, worked) = (trays.required(self), @worked())
  present = Drawn {
    lot: @lot,
    asked: @picks[..asked],
    others: @picks[asked..],
    worked: worked.map(piece => piece.pick),
  }

  // Going back to quantities that the sheet had before starts from the pieces that it had then.
  was = @earlier.last_where(drawn => drawn.lot == lot) else present
  (band, cartons) = (@band_for(lot, bands), @drawn_cartons())
  drawn = redeal(was, cartons, lot, band.cartons, band.most_pieces(lot.size))
  ordered = in_order_of(worked, was)

  // Putting the worked pieces in order repeats none, and leaves them all in the drawn cartons.
  prove if all_differ(@picks) { @pieces().all_distinct(piece => piece.pick) }
  prove if all_differ(@picks) { worked.all_distinct(piece => piece.pick) }
  proof permutation_distinct(ordered, worked, piece => piece.pick)
  prove every piece in worked { lot.has(piece.pick) and cartons.has(piece.pick.carton) }
  prove every piece in ordered { lot.has(piece.pick) and cartons.has(piece.pick.carton) }

  pieces = laid_out(ordered, drawn)
  prove every piece in pieces { lot.has(piece.pick) and cartons.has(piece.pick.carton) }
  @earlier.push(present)
  (@lot, @band, @kept_cartons) = (lot, band, cartons.keys())
  (@picks, @entries) = (pieces.map(piece => piece.pick), pieces.map(piece => piece.entry))
  prove @pieces() == pieces
  prove is_permutation(@worked(), worked)
}

// The `count` pieces to pull from the same `cartons` for the corrected `lot`, where Plan opens
// `spread` cartons. They're those of `was` if they still fit, and are otherwise dealt afresh.
fn redeal(was: Drawn, cartons: Set<Int>, lot: Lot, spread: Spread, count: Size) -> List<Pick> {
  require count <= lot.held_by(cartons.keys())
  claim result.size == count and all_differ(result)
  claim every pick in result { lot.has(pick) and cartons.has(pick.carton) }

  // The cartons are used in the order that `was` used them, so the open ones come first, and any
  // that it didn't reach come last. The filters drop any that an earlier version swapped out.
  opened = cartons_of(was.asked).filter(carton => cartons.has(carton))
  open_first = Set.of(cartons_of(was.asked + was.others) + cartons.keys())
    .keys()
    .filter(carton => cartons.has(carton))

  // The first round includes every open carton, even if Plan would now open fewer.
  afresh = deal_in_rounds(lot, open_first, max(spread, opened.size), count)

  // If the old pieces still fit, the fresh ones only make up any that a larger sample lacks.
  still_fits = was.asked.all(pick => lot.has(pick)) and opened.size >= min(spread, lot.cartons())
  offered = if still_fits { was.asked + was.others + afresh } else { afresh }
  Set.of(offered.filter(pick => lot.has(pick) and cartons.has(pick.carton))).keys()[..count]
}

// Deals at least `count` pieces as a new draw would, from `per_round` of the cartons at a time. The
// next ones are opened only when those are empty.
fn deal_in_rounds(lot: Lot, cartons: [Int], per_round: Size, count: Size) -> List<Pick> {
  proved require all_differ(cartons) and per_round >= 1

  var picks = List<Pick>()
  for done in 0..cartons.size by per_round {
    picks.extend(deal(lot, cartons[done..].first_items(per_round), count - picks.size))
  }

  picks
}

// The pieces that had been worked on in `was` take the order that they had there, ahead of the
// rest.
fn in_order_of(pieces: [Piece], was: Drawn) -> List<Piece> {
  claim is_permutation(result, pieces)

  order = Set.of(was.worked)
  pieces.sorted_by(piece => order.position(piece.pick) else order.size)
}

// The pieces that were `worked` on, and then blank ones, until there are as many as `drawn` has.
fn laid_out(worked: [Piece], drawn: [Pick]) -> List<Piece> {
  proved require every piece in worked { piece.is_worked() }
  proved require all_differ(drawn)
  claim result.filter(piece => piece.is_worked()) == worked and result.size >= drawn.size
  claim every piece in result { worked.has(piece) or drawn.has(piece.pick) }
  claim if worked.all_distinct(piece => piece.pick) { result.all_distinct(piece => piece.pick) }

  // No blank piece is asked for while one that was worked on could take its place.
  claim every at, piece in result { piece.is_worked() == (at < worked.size) }

  taken = Set.of(worked.map(piece => piece.pick))
  fresh = drawn.filter(pick => not taken.has(pick))[..max(drawn.size - worked.size, 0)]
  blank = fresh.map(pick => Piece { pick, entry: Entry {} })
  prove blank.all_distinct(piece => piece.pick)
  prove every piece in blank {
    every other in worked { other.pick != piece.pick }
  }

  worked + blank
}

// What correcting the quantities of `was` to `lot` does.
spec fn Sheet.is_resized_from(self, was: Sheet, lot: Lot, bands: Bands) -> Bool {
  band = if lot.size == was.lot.size { was.band } else { bands.covering(lot.size) }
  identical(self, Sheet {
    ..was,
    lot,
    band,
    picks: @picks,
    entries: @entries,
    earlier: @earlier,
    kept_cartons: @kept_cartons,
  })
    and @first_lot() == was.first_lot()
    // Every entry stays with its own piece, and none is made up.
    and is_permutation(@worked(), was.worked())
    and (not all_differ(was.picks) or all_differ(@picks))
    // The sheet has only the lot's pieces, and whatever the level, uses the worked ones first.
    and every at, pick in @picks {
      lot.has(pick) and (@entries[at] != Entry {}) == (at < was.worked().size)
    }
}

// Correcting the quantities loses no pass, tick, reading or note, and every fault still counts.
pub proof fn a_resize_loses_nothing(was: Sheet, now: Sheet, lot: Lot, bands: Bands) {
  require now.is_resized_from(was, lot, bands)
  claim every at, entry in was.entries {
    entry == Entry {}
      or any to, pick in now.picks { pick == was.picks[at] and now.entries[to] == entry }
  }

  claim every severity: Severity {
    now.grades().count_of(:faulty(severity)) == was.grades().count_of(:faulty(severity))
  }

  prove every severity: Severity {
    now.grades().count_of(:faulty(severity)) == was.grades().count_of(:faulty(severity))
  } by {
    // Both sheets have the same worked pieces, and those have all of the faults.
    faults_are_on_worked_pieces(was, severity)
    faults_are_on_worked_pieces(now, severity)
  }
}

proof fn faults_are_on_worked_pieces(sheet: Sheet, severity: Severity) {
  spec measurements = sheet.measurements()
  claim sheet.grades().count_of(:faulty(severity))
    == sheet.worked().count(piece => piece.entry.grade(measurements) == :faulty(severity))

  prove sheet.grades() == sheet.pieces().map(piece => piece.entry.grade(measurements))
  prove every piece in sheet.pieces() {
    piece.is_worked() or piece.entry.grade(measurements) != :faulty(severity)
  }
}

// A correction gets a lot accepted only if enough of that lot's own pieces had been examined.
pub proof fn a_resize_skips_no_piece(was: Sheet, now: Sheet, lot: Lot, bands: Bands) {
  require now.is_resized_from(was, lot, bands) and lot.size != was.lot.size

  spec planned = bands.covering(lot.size).scheme(was.level())
  spec examined =
    was.worked().count(piece => lot.has(piece.pick) and piece.entry.is_examined(was.measurements()))
  claim if now.verdict() is :accepted(stage) {
    examined >= min(lot.size, if stage == :first { planned.first } else { planned.total() })
  }

  if now.verdict() is :accepted(stage) {
    spec needed = if stage == :first { now.scheme().first } else { now.scheme().total() }
    spec measurements = was.measurements()
    prove needed == min(lot.size, if stage == :first { planned.first } else { planned.total() })
    prove every piece in now.pieces()[..needed] {
      piece.is_worked() and lot.has(piece.pick) and piece.entry.is_examined(measurements)
    }

    filter_all(now.pieces()[..needed], piece => piece.is_worked())
    filter_join(now.pieces()[..needed], now.pieces()[needed..], piece => piece.is_worked())
    prove now.worked().count(piece => lot.has(piece.pick) and piece.entry.is_examined(measurements))
      >= needed
    permutation_filter(
      now.worked(),
      was.worked(),
      piece => lot.has(piece.pick) and piece.entry.is_examined(measurements),
    )
  }
}

// How a sheet is saved, and how one in the first version's layout is read.
part of sheet

pub Sheet is Json {
  is_saved = true
  version = 2

  // An acceptance is reopened if the faults that it set aside now reject the lot.
  fn upgrade(take saved: SheetV1) -> Sheet {
    claim never panics
    claim result.picks == saved.picks and result.entries == saved.entries
    claim result.records == saved.records and result.history == saved.history
    claim result.lot == saved.lot and result.band == saved.band
    claim result.switching == saved.switching and result.requirements is none
    claim result.is_open == (saved.is_open or result.outcome() != saved.records.last()?.outcome)

    var sheet = Sheet {
      number: saved.number,
      started: saved.started,
      delivery: saved.delivery,
      lot: saved.lot,
      history: saved.history,
      band: saved.band,
      switching: saved.switching,
      picks: saved.picks,
      entries: saved.entries,
      records: saved.records,
    }

    sheet.is_open = saved.is_open or sheet.is_overruled()
    if sheet.is_open and saved.seems_as_signed() {
      sheet.signed = Signed { supplier: saved.delivery.supplier, history: saved.history }
    }

    sheet
  }
}

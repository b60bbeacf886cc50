// The plan and the sheets, which are saved in the browser.
import storage
import ./rules/sheet { Sheet }
import ./rules/standard_plan { standard_plan }

live saved_plan = storage.slot("plan", standard_plan(), area: :unsent)
live saved_sheets = storage.records<Sheet>("sheets")

pub live plan = @saved_plan.value
pub live sheets = @saved_sheets.all.values().sorted_by(sheet => sheet.number)

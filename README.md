# Incoming Goods Inspection

A receiving inspection sheet. It sizes a sample from the lot and the supplier's record, says which cartons to pull it from, and opens a second sample when the first is inconclusive. It has no server, and keeps everything in the browser.

It's written in Stet, whose pages are experimental. The only browser that it has been tried in is Chromium.

## Using it

1. On **Receive**, enter the delivery and the supplier's recent results, or press *Try it with 4,000 hinges*. Then draw the cartons.
2. Pull the pieces that the sheet asks for. Tick each one's minor, major and critical faults, or press *No faults*. From the keyboard, 0 passes a piece, and 1, 2 and 3 tick a fault.
3. The sheet accepts the lot, rejects it or asks for more pieces. Click any piece to correct it.
4. Issue the record, and print it. It says how strict the next inspection should be, and the supplier's next sheet starts from there.

**Register** lists every sheet. **Plan** has the sample sizes, limits, switching rules and faults to look for, all editable, and a chart of what the plan would let through. The starting plan is in the style of the published double sampling tables, but it isn't ISO 2859-1 or any other standard.

    stet run --watch    # serves it, and needs Node 22.15 or later
    stet prove          # proves the claims
    stet test           # runs the tests, some of them in Chromium
    stet release        # writes the site to site/dist

Serve it at the top of a site that answers unknown paths, such as /sheets/1, with index.html.

## An open question

Should a major piece count against the minor limit too? The brief says that a piece counts once, so it doesn't. But that means that finding a major fault on a minor piece lowers the minor count, which can turn a borderline lot into an accepted one.

## The rules, and what's proved

These are proved for every input, in site/src/rules.

- **A piece with several faults counts once, under its worst.** (faults.stet)
- **A lot is never accepted while a required piece is unexamined.** A piece starts unexamined, and no change makes it sound but passing that piece. Working out the level, which sets how many are required, is only tested. (sheet.stet)
- **Correcting an entry never changes the draw.** Nor does correcting the supplier's results, issuing or reopening. The verdict is worked out afresh from the entries, and a record that's in force agrees with them. (sheet.stet)
- A lot is accepted, rejected or given a second sample exactly when its counts and limits say so. A critical fault always rejects it, and finding a fault on a sound piece never gets it accepted. (verdict.stet)
- A draw has as many pieces as were asked for, each is in the lot, and none comes twice. That it's random, evenly spread and always finishes is only tested. (draw.stet)
- Every lot size is in exactly one band of the plan, and the samples never add up to more than the lot. (plan.stet, scheme.stet)
- A rejection never eases inspection, two in a row tighten it, and a lot that passes on its first sample never tightens it. The exact runs and windows are only tested. (switching.stet)

It's also proved, under Stet's experimental model of pages, that the function that deletes a sheet is called only after a yes.

**Only tested:** everything that the screens show and their controls do, carrying results between sheets, the starting plan's numbers, the chart, saving and the CSV.

## What was decided where the brief is silent

- A lot is rejected as soon as a limit is reached, even with pieces unexamined.
- The second sample opens once the first is complete, and comes from the same cartons. If those are too small, more are drawn in reserve at the start. Both samples then count together, for minor and major alike.
- Pieces that a correction leaves out of the sample are set aside. They stay on the record, but only a critical one counts.
- Unticking a piece's last fault leaves it unexamined.
- If a lot is too small for its samples, they're cut short and their limits are scaled down. A sample has at most 500 pieces.
- The lot size and packing are what the draw is made from, so they can't be corrected after it. Delete the sheet and start another. Its number isn't used again.
- A sheet keeps the samples and limits that it was drawn under. The next level follows the plan as it is when the record is issued.
- Results are kept by supplier, and not by part, and case is ignored in names. Those entered by hand are taken from the supplier's newest sheet.
- An issued record can be reopened, and is then issued as a revision. Its old result counts for the supplier until then.
- Tabs share their sheets. If two change one sheet at the same instant, the later save wins.

## The code

site/src/rules has plain functions and their claims, site/src/store.stet has what's saved, and site/src/views has the screens. Tests sit beside what they test.

It uses Stet's look, data_table, icons, dialog, tabs, shortcuts and combobox. These parts were left:

- data_table's grid, because a scheme's numbers are only valid together, so they're edited in one form.
- toasts, because each change shows where it's made.
- tooltips, because nothing on a dock's tablet should depend on hovering.

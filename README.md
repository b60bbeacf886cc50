# Incoming Goods Inspection

A receiving inspection sheet. It sizes a sample from the lot and the supplier's record, says which cartons to pull it from, and opens a second sample when the first is inconclusive. It has no server, and keeps everything in the browser.

It's written in Stet, whose pages are experimental. The only browser that it has been tried in is Chromium.

## Using it

1. On **Receive**, enter the delivery and the supplier's recent results, or press *Try it with 4,000 hinges*. Then draw the cartons.
2. Pull the pieces that the sheet asks for. Enter each one's readings, if its part has measurements. Tick its minor, major and critical faults, or press *No faults*. From the keyboard, 0 passes a piece, 1, 2 and 3 tick a fault, and M goes to the readings.
3. The sheet accepts the lot, rejects it or asks for more pieces. Click any piece to correct it, or *Correct details* for the delivery and its quantities.
4. Issue the record, and print it. It says how strict the next inspection should be, and the supplier's next sheet starts from there.

**Register** lists every sheet. **Parts** gives a part its own faults and measurements. **Plan** has the sample sizes, limits, switching rules and faults to look for, all editable, and a chart of what the plan would let through. The starting plan is in the style of the published double sampling tables, but it isn't ISO 2859-1 or any other standard.

    stet run --watch    # serves it, and needs Node 22.15 or later
    stet prove          # proves the claims
    stet test           # runs the tests, some of them in Chromium
    stet release        # writes the site to site/dist

Serve it at the top of a site that answers unknown paths, such as /sheets/1, with index.html. Everything that an earlier version saved still opens. Reload any tabs that are open when you release this one, and don't roll it back once a lot's quantities have been corrected: an earlier version may not read such a sheet, and may drop its first quantities or its reserve cartons when it saves it.

## Parts and measurements

**Parts** lists each part's *requirements*: its own faults to look for, which start as a copy of Plan's, and up to ten measurements. A measurement has a name, an optional unit, a grade and one or two limits. A part that isn't listed has no measurements, and follows Plan's faults. Sample sizes and the supplier's level don't depend on the part.

- Every piece needs a reading for each measurement. Readings and limits have an optional minus, up to six digits before the point and up to four after. A reading counts at Enter, or when its field is left.
- A reading on a limit is within it. One outside is a fault of its measurement's grade, until it's corrected or removed.
- A piece is *examined* once it has all its readings, and has also been passed or had a fault ticked. Until then it's *unfinished*. Its faults count toward rejection at once, but acceptance and the second sample wait for it.
- A sheet keeps the requirements that it was drawn with. Correcting it to a different listed part brings that part's, and an open sheet offers to take its own part's if they differ. Both say first what the verdict will be.
- The draw, passes, ticks and notes outlast such a change. Readings with the same name and unit are judged afresh. The others count for nothing until their measurement returns.

## Correcting the quantities

*Correct details* takes the lot's size and packing too, on any open sheet. Before it's saved, it says how large the first sample will be and what the verdict will become, or why the quantities are refused. Nothing that's typed with refused quantities is saved.

**No correction adds, drops or swaps a carton,** and cartons in reserve count as drawn. So new quantities are refused, and the lot needs a new sheet, if it:

- lacks a drawn carton, or a piece that has been worked on;
- has more cartons than it had at the draw; or
- would need a carton that wasn't drawn, to reach the number that Plan opens for its size, or to fill its samples at any level.

Quantities that are taken work like this:

- A changed size takes the samples and limits that Plan now gives it, at the sheet's level. If only the packing changes, the sheet keeps its own.
- Every pass, tick, reading and note stays with its own carton and piece. Pieces that have one fill the new samples first, in their order on the sheet, and any that are left over are set aside.
- Any other pieces come from the drawn cartons, starting with those that are open. A carton that a smaller lot doesn't need stays in reserve.
- Going back to quantities that the sheet had before starts from the pieces that it had then.
- The record gives the quantities that were first entered, if they differ from the present ones.

A sheet whose cartons an earlier version changed keeps those that it has now, and its other details can still be corrected. *At the draw* means its first quantities. While it has work on a carton that was dropped, any new quantities are refused, since that work would bring the carton back.

## Limits

The examples are on the starting plan, for 4,000 pieces unless they say otherwise.

- **Not every mistake in the quantities can be corrected.** Those that the drawn cartons won't do for, as listed above, need a new sheet.
- **A smaller lot can set aside the piece that called for a second sample.** With 1,000 in cartons of 50, a bent piece 5 calls for one. Corrected to 500 in cartons of 25, the lot is accepted on its first 13 pieces, and the bent one counts only against the limit in all.
- **Going back to an earlier size takes Plan's present samples.** If Plan has been edited since the draw, a slip that's put right can need more pieces, or be refused.
- **An earlier revision isn't kept in full.** It keeps its outcome, its next level, and who signed it and when, so print a record before you reopen it.
- **A tick keeps its grade under new requirements.** A Scratch that was ticked as minor stays minor, even if the sheet takes requirements that call it critical.
- **An open sheet keeps its level when an earlier result is revised.** One that was drawn at Reduced stays there, with no notice, if the lot before it is then rejected.
- **Regrading a minor piece as major can accept a lot.** A piece counts once, so a major one doesn't count against the minor limit. Four minor pieces in the first sample and five in the second reject the lot. Tick a major fault on one of the four, and it's accepted on the first sample.
- **A correction to an easier level errs toward rejecting.** All the faults that were found among 50 pieces then count against Reduced's limits, which are meant for 40.
- **Reduced can reject more lots than Normal does,** since only its sample sizes are kept in order. Of lots that are 3% major, Reduced accepts 73%, and Normal 83%.

## The rules, and what's proved

These are proved for every input, in site/src/rules, except where a line says *only tested*. The proofs are about the rules, and not the screens that use them, and they don't show that a calculation always finishes. REVIEWS.md has bugs that were found in spite of them, and have since been mended.

A piece is *required* if it's in the first sample, or in the second once that has opened. A piece with an entry is *set aside* if a correction has left it out of those.

**Pieces and readings**

- **A piece with several faults counts once, under its worst,** whether they're ticked or measured. (faults.stet)
- **A piece with a reading outside its sheet's limits always counts, once, at that measurement's grade or worse,** even if it's passed, unfinished or set aside. A reading on a limit is within it. (measurements.stet, faults.stet, sheet.stet, counts.stet)
- A piece starts blank, and is passed only by passing that very piece. A change to one piece does just what was asked, and leaves every other entry alone. (sheet.stet)
- A reading or a limit is taken exactly when it's a number in the allowed form, and has the value that was typed. (amounts.stet)

**The verdict**

- **A lot is never accepted while a required piece lacks a reading, or has been neither passed nor ticked.** No record that's in force accepts such a lot either, and the second sample doesn't open while the first has such a piece. (sheet.stet)
- A lot is accepted, rejected or given a second sample exactly when its counts and limits say so. A critical fault always rejects it, and finding a fault on a sound piece never gets it accepted. (verdict.stet)
- **No lot is accepted with more minor or major pieces than its level allows in all,** wherever they are on the sheet. *In all* is the limit for both samples together, or for the only one if there's no second. Such a lot is rejected even with pieces unexamined, and no record that's in force accepts it. An acceptance that an earlier version saved opens as a reopened sheet if, and only if, it breaks this rule, and keeps its draw, entries and records. (sheet.stet)
- A minor or major piece that's set aside counts only against that limit in all. It doesn't count against the first sample's own limits, call for a second sample or stand in for a required piece. (verdict.stet, trays.stet)
- The clerk is given exactly the required pieces, each once and under its own carton. Their order, and moving from one to the next, are only tested. (trays.stet)
- The verdict card counts the required pieces, or the whole sheet where it says *in all*. Checking its counts against the limits beside them gives the same verdict, and the record's rows add up to those counts. (counts.stet)
- The record lists each piece with a fault or a note just once. For each measurement, it has the whole sheet's number of readings, the lowest, the highest and how many are outside. What each finding says, and the count of unfinished faulty pieces, are only tested. (counts.stet)

**Corrections**

- **No correction changes which cartons were drawn,** counting those in reserve, and nor does anything else that's done to a sheet. Every level's samples come from those cartons, and only other quantities change which of their pieces are pulled. The verdict is worked out afresh from the entries, and a record that's in force agrees with them. (sheet.stet)
- Correcting the details, issuing and reopening keep all the entries, and an issued sheet can't be changed until it's reopened. An earlier revision keeps its outcome, its next level, and who signed it and when. (sheet.stet)
- New quantities are refused exactly when *Correcting the quantities* says so, and the sheet is then left as it was. Adding up what the drawn cartons hold, and holding back the rest of the dialog, are only tested. (sheet.stet)
- **No lot is accepted on fewer examined pieces than its corrected size calls for,** and those are all pieces that the corrected lot has. A changed size takes the plan's band for it, and an unchanged one keeps the sheet's. The lot's pieces that were worked on fill the samples before any blank one is asked for, even if they come from fewer cartons than Plan opens. (sheet.stet, pieces.stet)
- **Correcting the quantities loses no pass, tick, reading or note, and a fault that was found still counts.** Each entry stays with its carton and piece, none is made up, and the first quantities are kept. A fault is proved to count only *in all*: its piece may be set aside, so a lot that was rejected, or needed a second sample, can then be accepted on its first. Which worked pieces go in which sample, and getting earlier pieces back, are only tested. (sheet.stet, pieces.stet)
- The proofs know a piece only by its carton and number. If a change of packing has the clerk pull one that she has already examined, it counts twice.

**Parts**

- **A sheet's verdict and record rest on its own copy of the requirements.** That changes only when an open sheet is given others, which leaves the draw, the entries and the records as they were. That editing Parts changes no sheet is only tested. (sheet.stet)
- A correction brings other requirements exactly when it names a different part that's listed. An open sheet has an offer whenever its part is listed with other measurements. The offer when only the faults differ is only tested. (adopting.stet)
- A part that's saved has what was typed, and no other part's name. It has at most ten measurements, each with its own name and one or two limits in order. (measurement_draft.stet, part_draft.stet)

**The draw and the plan**

- A draw has as many pieces as were asked for, each is in the lot, and none comes twice, even after a correction. That it's random and evenly spread is only tested. (draw.stet, sheet.stet)
- Every lot size is in exactly one band of the plan. A sheet's samples are that band's for its level, cut short only if the lot is too small for them. If the plan's limits wouldn't pass a sample that's all minor or all major, nor will a short sample's. Just how far the limits are scaled down is only tested. (plan.stet, scheme.stet, sheet.stet)
- A level's samples and limits are saved as they were typed, and change no other level or band. (scheme_draft.stet, plan.stet)
- **No edit puts a band's levels out of order.** Neither the first sample nor the two together get smaller from Reduced to Normal, or from Normal to Tightened, and none of Tightened's limits is above Normal's. A band that's in order is never refused for its order, and the check behind Plan's warning finds exactly the bands that aren't. Mending a saved band a level at a time is only tested. (plan.stet, level_order.stet)

**The supplier's level**

- A sheet's level is exactly what the plan's switching rules, and any held rejection, make of the results that it lists. Among those, a rejection never eases inspection, two in a row tighten it, and a lot that passes on its first sample never tightens it. An accepted lot's record can still give a stricter level than its own, because of the supplier's other sheets or an edited plan. (switching.stet)
- The supplier's next sheet lists the results that were entered by hand on its newest sheet, the latest result of each of its sheets just once, and nothing else. **Its sheets are in order of their numbers, however late they're signed,** apart from rejections that are held, and those entered by hand keep their own order. Where a held rejection or one entered by hand comes among the sheets is only tested, and so is adding the clerk's edits. (suppliers.stet, carrying.stet)
- **Issuing a record again with the same outcome, supplier and results changes no supplier's results,** or their order, so it can't change how a later lot is inspected. Such a revision is a *repeat*, and gives the next level that the record gave before, unless that would break the next rule. (suppliers.stet)
- A rejection's record never eases inspection. Its next level is never Reduced, or easier than the lot's own. Unless it's a repeat, it's no easier than the supplier's present level either. That it's no stricter than it has to be is only tested. (suppliers.stet)
- Just after a record is issued, the supplier's next sheet starts from the record's next level, or for a repeat, from the level that it says applies now. Later lots, corrections, deletions, and edits to the plan or on Receive can move that. (suppliers.stet)

It's also proved, under Stet's experimental model of pages, that the functions that delete a sheet, remove a band and remove a part are called only after a yes.

**Checked as the page runs:** a saved sheet isn't read if its entries don't fit its draw or its record's verdict, and nor is a plan that leaves a lot size without a band, or a part whose measurements break their rules. Every screen then has a warning. A saved draw isn't checked again for repeats, which only editing the browser's storage could put there.

**Only tested:** that the screens show the proved pieces and counts, that each control passes on the right piece, sheet and plan, that a press acts once and on the control that was pressed, the verdict that's told before a correction or an offer is taken, that a sensible part, level or correction is accepted, the reason that a refusal gives, what an unfinished piece is said to lack, the focus, matching names, giving each sheet its own number, the starting plan's numbers, the chart, saving, the notice on a reopened acceptance, merging two tabs' edits, printing and the CSV.

## What was decided where the brief is silent

- A lot is rejected as soon as a limit is reached, even with pieces unexamined.
- The second sample opens once the first is complete, and comes from the same cartons. If those are too small, or the plan opens more cartons than the first sample has pieces, the others are drawn in reserve at the start. Both samples then count together, for minor and major alike.
- Pieces that a correction leaves out of the sample are set aside. The verdict and the record say how many of each grade are faulty, and a grade's gauge includes them once the whole sheet has too many.
- Unticking a piece's last fault leaves it unexamined. A double click or a held key passes one piece at most, and a double click or tap removes one of the supplier's results.
- A reading may leave out the digits on one side of its point, as in .5, and spaces around it are ignored. A plus sign is refused. Emptying the field removes the reading. Trailing zeros aren't shown.
- A refused reading stays in its field at Enter, and goes when the field is left. The reason names its piece, and stays until that measurement next takes an entry.
- A click or tap from a reading's field enters the reading as it's released, and then acts on the control that was pressed. So *Issue the record* offers the outcome that the reading leads to, and a control whose purpose the reading has taken away, such as *Pull more* for a lot that it rejects, does nothing. *Clear* can be pressed as soon as a reading is being typed.
- Enter goes to the next reading, and from the last to *No faults* or *Next piece*. Those go on to the next unfinished piece's first missing reading, even if this piece still lacks some. When the sample is done, the focus goes to the verdict.
- A piece that nobody has begun is shown by its plain tile. One that's begun and unfinished has a marked corner, and is listed under the cartons with what it lacks.
- Measurements' names are matched as parts' are, but a unit's case counts, since mΩ isn't MΩ. *Clear* also removes the readings that are kept from other requirements.
- Respelling a sheet's part isn't a correction to a different one. Renaming a part on Parts leaves its sheets with an unlisted name. A sheet that was drawn before its part was listed gets the offer too, and requirements that differ only in order get none.
- The record's count of unfinished faulty pieces includes those that are set aside.
- If a lot is too small for its samples, they're cut short and their limits are scaled down. A sample has at most 500 pieces.
- The number of cartons that Plan opens for a corrected lot is at most what the lot has, and at most one for each piece that its samples could take. If only the packing changes, it's the sheet's own number.
- *Correct details* tells the verdict for any correction, and not just one to the quantities. Afterwards the chosen piece stays chosen, unless new quantities leave it out of the samples.
- A deleted sheet's number isn't used again.
- A saved band that's out of order still works, and Plan names it. It takes any edit that leaves no pair of numbers further out of order than it was. *Add a band* won't copy it until it's put right.
- A level with no second sample has no *both pass up to*, so its *pass up to* is compared in that limit's place.
- *Remove the band* asks first, and says which band will take over its lot sizes. The band is kept if another tab changes that before the yes. *Clear* acts at once.
- A sheet keeps the samples and limits that it was drawn under, until its size is corrected. The next level follows the plan as it is when the record is issued.
- Results are kept by supplier, and not by part, and case and extra spaces are ignored in names. Those entered by hand are taken from the supplier's newest sheet.
- A supplier's sheets count in order of their numbers, and not of signing, unless a rejection is held. A result that's entered by hand comes after the sheets that were listed by then, and any with lower numbers.
- A sheet keeps the results that it was drawn with, even if an earlier version listed them out of order. Its record and the next sheet count them in order.
- Results entered by hand stay with their sheet. They go if the only sheet that has them is deleted, after a warning.
- A sheet that's corrected to another supplier takes its results from that supplier's earlier sheets. If neither name has one, it keeps its own.
- A rejection that isn't a repeat leaves the supplier on the strictest of three levels at least: the one that the lot was inspected at, the supplier's present one, and the one that the rejection leads to from its own sheet's results. If it wouldn't when counted in its place, it's *held*: it counts after every sheet drawn so far, and shows as *Rejected and tightened* if that's the level. Lots drawn later ease it as usual. A hold goes if its sheet is deleted, revised to an acceptance, moved to another supplier, or given results that don't call for it. Putting the supplier and results back before the sheet is issued again restores it.
- A repeat's *results* are the supplier's earlier ones, as listed under *Correct details*. The part, the delivery note, the quantities and the pieces' entries may all differ, so long as the outcome doesn't. Acceptance on the first sample and on the second are different outcomes.
- The level that *applies now* is the supplier's when the repeat was issued, and the sentence about its progress is from then too. Register gives the repeated level.
- A record from before there were holds keeps what it said. If that eased inspection after a rejection, its repeat gives the lot's own level, or Normal at least, but still doesn't move the supplier.
- A sheet that an earlier version left reopened doesn't say what was signed. It's taken to have the same supplier and results if it still has its hold, or if its results still lead to its record's next level.
- Until the draw, the results on Receive follow the supplier's sheets, and keep whatever the clerk has added. One that she has removed comes back if those entered by hand change meanwhile. A half-filled form lasts until its tab is closed.
- An issued record can be reopened, and is then issued as a revision. Its old result counts for the supplier until then. That goes for a saved acceptance that its set-aside faults have reopened too, and such a sheet says why it's open.
- Tabs share their sheets. If two change one sheet at the same instant, the later save wins. A dialog saves only the things that were changed in it, where a supplier with its results is one thing, and so are a level's scheme, a part's faults and a part's measurements.

## The code

site/src/rules has plain functions and their claims, site/src/store.stet has what's saved, and site/src/views has the screens. Tests sit beside what they test.

It uses Stet's look, data_table, icons, dialog, tabs, shortcuts and combobox. These parts were left:

- data_table's grid, because a scheme's numbers are only valid together, as a part's measurements are, so they're edited in one form. Readings are entered a piece at a time, beside its faults.
- toasts, because each change shows where it's made.
- tooltips, because nothing on a dock's tablet should depend on hovering.

# Incoming Goods Inspection

This web page helps a receiving clerk decide whether to accept a delivery that's too large to examine in full. She enters the size of the delivery, or *lot*, and the page tells her how many pieces to pull from which cartons. She notes their faults on the lot's *sheet*, and the page accepts the lot, rejects it or asks for a second sample. She then signs a *record*, which says how strict the supplier's next inspection should be.

It has no server, and keeps everything in the browser. It's written in Stet, whose pages are experimental, and it has been tried only in Chromium.

## Inspect a lot

You need Stet, and Node 22.15 or later. Run this in the project's folder, and open http://127.0.0.1:8080.

    stet run --watch

With nothing saved yet, follow these steps.

1. On **Receive**, press *Try it with 4,000 hinges*. That fills in a delivery, and the *results* of the supplier's last four lots. Those set the *level* of inspection, which is Reduced, Normal or Tightened. The page says "Normal inspection" and "Pull 50 pieces from 5 of 40 cartons".
2. Press *Draw the cartons*. Sheet IR-0001 opens with five cartons that were drawn at random, and a tile for each piece to pull. Its *verdict* is "No verdict yet", with 50 pieces still to examine.
3. Each fault has a *grade*, which is minor, major or critical. Give the first two pieces a major one by pressing *Bent*, *Next piece* and *Bent* again.
4. Press *Pass the rest* on each carton, to say that the other pieces have no faults. The verdict is "Second sample needed", because this sample passes with one major piece and fails with four.
5. Press *Pull 50 more*, and then *Pass the rest* on each carton. The verdict is "Accept the lot".
6. Press *Issue the record*, type your name and press *Sign and issue*. The record is stamped "Accepted" and says "Next inspection of this supplier: Normal". You can print it.

*No faults* passes one piece. From the keyboard, 0 does the same, 1, 2 and 3 tick a fault of each grade, and M goes to the piece's measurements. Click any tile to correct that piece, or press *Correct details* to correct the delivery. An issued record can be reopened, corrected and issued again as a *revision*.

There are three other screens.

- **Register** lists every sheet.
- **Parts** lists a part with its own *requirements*, which are the faults to look for and any measurements to take. A measured value is a *reading*.
- **Plan** has the sample sizes and the limits on faulty pieces, for each *band* of lot sizes at each level. It also has the *switching rules* that change a supplier's level, the usual faults, and a chart of what the plan would let through. You can edit the whole plan. The starting one is in the style of the published double sampling tables, but it isn't ISO 2859-1 or any other standard.

## What's proved, and what's only tested

The rules in this section are proved for every input, except where a line says *only tested*. The proofs are in site/src/rules. They cover the rules and not the screens that use them, and they don't show that a calculation always finishes.

### Pieces

A piece's *entry* is its pass, ticks, readings and note. The piece is *examined* once it has all its readings, and has been passed or had a fault ticked. Until then it's *unfinished*. It's *required* if it's in the first sample, or in the second once that has opened. It's *set aside* if it has an entry, but a correction has left it out of those samples.

- **A piece with several faults counts once, under its worst,** whether they're ticked or measured.
- **A reading outside its sheet's limits is always a fault of its measurement's grade,** even if the piece is passed, unfinished or set aside. A reading on a limit is within it.
- A piece starts blank, and is passed only by passing that very piece. A change to one piece does just what was asked, and leaves every other entry alone.
- A reading or its limit is taken exactly when it's a number with an optional minus, up to six digits before the point and up to four after. It has the value that was typed.

### The verdict

- **A lot is never accepted while a required piece is unfinished,** either by the verdict or by a record that's in force. The second sample doesn't open while the first has such a piece.
- A lot is accepted, rejected or given a second sample exactly when its counts and limits say so. Both samples then count together, for minor and major alike. It's rejected as soon as a limit is reached, even with pieces unfinished, and one critical fault always rejects it. Finding a fault on a sound piece never gets it accepted.
- **No verdict or record in force accepts a lot with more minor or major pieces than its level allows *in all*,** wherever they are on the sheet. That's the limit for both samples together, or for the only one if there's no second. A minor or major piece that's set aside counts against no other limit, and never calls for a second sample or stands in for a required piece.
- The clerk is given exactly the required pieces, each once and under its own carton. Their order, and moving from one to the next, are only tested.
- The counts beside the verdict are of the required pieces, or of the whole sheet where they say "in all". Checking them against the limits that are shown gives the same verdict, and the record's rows add up to them.
- The record lists each piece with a fault or a note just once. For each measurement, it has the whole sheet's number of readings, the lowest, the highest and how many are outside. What it says of each piece is only tested, and so is its count of unfinished faulty pieces, which includes those set aside.

### Corrections

- **Nothing that's done to a sheet adds, drops or swaps a drawn carton,** including any that were drawn *in reserve* for a larger sample. Every level's samples come from those cartons, and only a correction to the *quantities*, which are the lot's size and packing, changes which pieces are pulled.
- The verdict is worked out afresh from the entries, and a record that's in force agrees with them. Correcting the details, issuing and reopening keep all the entries, and an issued sheet can't be changed until it's reopened.
- New quantities are refused exactly when [Correcting a sheet](#correcting-a-sheet) says so, and the sheet is then left as it was. Adding up what the drawn cartons hold is only tested.
- **No lot is accepted on fewer examined pieces than its corrected size calls for,** and those are all pieces that the corrected lot has. A changed size takes the band that Plan now gives it, and otherwise the sheet keeps its own. Pieces with an entry fill the samples before any blank one is asked for, even if they come from fewer cartons than Plan opens.
- **Correcting the quantities loses no entry, and a fault that was found still counts in all.** Each entry stays with its carton and piece, none is made up, and the first quantities are kept. Which pieces go in which sample is only tested, and can change the verdict, as [Limits](#limits) shows.

### Parts

- **A sheet's verdict and record rest on its own copy of the requirements.** That changes only when an open sheet is given others, which leaves the draw, the entries and the records as they were. That editing Parts changes no sheet is only tested.
- A correction brings other requirements exactly when it names a different part that's listed. An open sheet offers to take its own part's whenever that's listed with other measurements. The offer when only the faults differ is only tested.
- A part that's saved has what was typed, and no other part's name. It has at most ten measurements, each with its own name and one or two limits in order.

### The draw and the plan

- A draw has as many pieces as were asked for, each is in the lot, and none comes twice, even after a correction. That it's random and evenly spread is only tested.
- Every lot size is in exactly one band. A sheet's samples are that band's for its level, cut short only if the lot is too small for them. If the plan's limits wouldn't pass a sample that's all minor or all major, nor will a short sample's. Just how far its limits are scaled down is only tested.
- A level's samples and limits are saved as they were typed, and change no other level or band.
- **No edit puts a band's levels out of order.** Neither the first sample nor the two together get smaller at a stricter level, and none of Tightened's limits, including those in all, is above Normal's. A band that's in order is never refused for its order.

### The supplier's level

A supplier's results come from its records, or are entered by hand. A rejection that's signed late could be followed by enough good lots to cancel it. So it may be *held*, which means that it counts after every sheet that has been drawn so far. [Results and records](#results-and-records) says when. A *repeat* is a revision with the same outcome, supplier and earlier results as the last, whatever else differs. Acceptance on the first sample and on the second are different outcomes.

- A sheet's level is exactly what the switching rules, and any held rejection, make of the results that it lists. Among those, a rejection never eases inspection, two in a row tighten it, and a lot that passes on its first sample never tightens it. An accepted lot's record can still give a stricter level than its own, because of the supplier's other sheets or an edited plan.
- The supplier's next sheet lists the results that were entered by hand on its newest sheet, the latest result of each of its sheets just once, and nothing else. **Its sheets are in order of their numbers, however late they're signed,** apart from held rejections. Results that were entered by hand keep their own order. Where they and held rejections come among the sheets is only tested, and so is adding the clerk's edits.
- **A rejection's record never eases inspection.** Its next level is never Reduced, or easier than the lot's own. Unless it's a repeat, it's no easier than the supplier's present level either. That it's no stricter than it has to be is only tested.
- **A repeat changes no supplier's results,** or their order, so it can't change how a later lot is inspected. It gives the same next level as before, unless that would break the rule above. It also gives the *level that applies now*, which is the supplier's when the repeat is issued.
- Just after a record is issued, the supplier's next sheet starts from the record's next level, or for a repeat, from the level that applies now. Later lots, corrections, deletions, and edits on Plan or Receive can move that.

### The screens

Under Stet's experimental model of pages, it's proved that the functions that delete a sheet, remove a band and remove a part are called only after a yes.

Saved data is checked each time that it's read. A sheet isn't read if its entries don't fit its draw or its record's verdict, and nor is a plan that leaves a lot size without a band, or a part whose measurements break their rules. Every screen then has a warning. A saved draw isn't checked again for a piece that comes twice, which only editing the browser's storage could cause.

**Everything else is only tested,** unless it says otherwise. That includes whether the screens show the proved pieces and counts, whether each control acts once and on the right piece, sheet or plan, and whether a sensible part, level or correction is accepted. It also includes the verdicts that are told in advance, the reasons and notices, the focus, matching names, numbering sheets, the starting plan's numbers, the chart, saving, merging two tabs' edits, printing and Register's CSV.

## The other rules

These were decided where SPEC.md is silent.

### Receiving a lot

- Results are kept by supplier, and not by part. Case and extra spaces are ignored in the names of suppliers, parts and measurements, but a unit's case counts, since mΩ isn't MΩ.
- Until the draw, the results on Receive follow the supplier's sheets, and keep whatever the clerk has added. One that she has removed comes back if those entered by hand change meanwhile. A half-filled form lasts until its tab is closed.
- The second sample comes from the first's cartons. Others are drawn in reserve if those are too small, or if the plan opens more cartons than the first sample has pieces.
- An edit to Plan leaves a drawn sheet's level, samples and limits alone, but its record's next level follows the plan as it is when the record is issued.

### Examining pieces

- A piece that's begun and unfinished has a marked corner, and is listed under the cartons with what it lacks. Unticking a piece's last fault leaves it unfinished.
- The verdict and the record say how many faulty pieces of each grade are set aside. A grade is counted "in all" once those give the whole sheet too many.
- A reading counts at Enter, or when its field is left, and emptying the field removes it. It may leave out the digits on one side of its point, as in .5, and spaces around it are ignored. A plus sign is refused, and trailing zeros aren't shown.
- A refused reading stays in its field at Enter, and goes when the field is left. The reason names its piece, and stays until that measurement next takes a reading or is emptied.
- Enter goes to the next reading, and from the last to *No faults* or *Next piece*. Those go on to the next unfinished piece's first missing reading, even if this piece still lacks some. When the sample is done, the focus goes to the verdict.
- A click or tap from a reading's field enters the reading as it's released, and then acts on the control that was pressed. So *Issue the record* offers the outcome that the reading leads to, and *Pull more* does nothing if the reading rejects the lot.
- *Clear* empties a piece's entry without asking, including a reading that's being typed and any that are kept from other requirements.
- A double click or a key that's held down passes one piece at most. A double click or tap removes just one of the supplier's results.

### Correcting a sheet

Before a correction is saved, *Correct details* says how large the first sample will be and what the verdict will become. New quantities are refused with the reason, and need a new sheet, if the lot:

- lacks a drawn carton, or a piece that has an entry;
- has more cartons than it had at the draw; or
- would need a carton that wasn't drawn, to fill its samples at any level or to reach the number that its band opens. That number is at most what the lot has, and at most one for each piece that its samples could take.

Nothing that's typed with refused quantities is saved. A correction that's taken works like this:

- Pieces with an entry keep their order. Blank ones come from the open cartons first, and a carton that a smaller lot doesn't need stays in reserve. Going back to quantities that the sheet had before starts from the pieces that it had then.
- The chosen piece stays chosen, unless new quantities leave it out of the samples.
- The record gives the quantities that were first entered, if they differ from the present ones.
- A sheet that's corrected to another supplier takes its results from that supplier's earlier sheets. If neither name has one, it keeps its own.

### Parts and the plan

- A part's faults start as a copy of Plan's, and each of its measurements has a grade and an optional unit. A part that isn't listed has no measurements, and follows Plan's faults. Sample sizes and the supplier's level don't depend on the part.
- An offer of other requirements says first what the verdict will be, and isn't made if they differ only in order. A sheet that was drawn before its part was listed gets one too.
- Under other requirements, readings with the same name and unit are judged afresh. The others count for nothing until their measurement returns.
- Respelling a sheet's part isn't a correction to a different one. Renaming a part on Parts leaves its sheets with an unlisted name.
- *Remove the band* says which band will take over its lot sizes. The band is kept if another tab changes that before the yes.

### Results and records

- A result that's entered by hand comes after the sheets that were listed by then, and any with lower numbers. It stays with its sheet, and goes, after a warning, if the only sheet that has it is deleted. A deleted sheet's number isn't used again.
- A rejection that isn't a repeat is held if it would otherwise leave the supplier below any of three levels: the lot's own, the supplier's present one, and the one that the rejection leads to from its own sheet's results. The supplier is then on the strictest of those at least, and if that's Tightened, the result shows as "Rejected and tightened". Lots that are drawn later ease it as usual.
- A hold goes if its sheet is deleted, revised to an acceptance, moved to another supplier, or given results that don't call for it. Putting the supplier and results back before the sheet is issued again restores it.
- A reopened sheet's old result counts for the supplier until it's issued again.
- A repeat's sentence about the supplier's progress goes with the level that applies now, but Register gives the repeated level.

### Several tabs

Tabs share their sheets. If two change one sheet at the same instant, the later save wins. A dialog saves only the things that were changed in it, where a supplier with its results is one thing, and so are a level's samples and limits, a part's faults and a part's measurements.

## Limits

The examples are on the starting plan, for 4,000 pieces unless they say otherwise.

- **A sample has at most 500 pieces.**
- **A smaller lot can set aside the piece that rejected it, or called for a second sample.** With 1,000 in cartons of 50, a bent piece 5 calls for one. Corrected to 500 in cartons of 25, the lot is accepted on its first 13 pieces.
- **Going back to an earlier size takes Plan's present samples.** If Plan has been edited since the draw, a slip that's put right can need more pieces, or be refused.
- **A piece is known only by its carton and number.** If a change of packing has the clerk pull one that she has already examined, it counts twice.
- **An earlier revision isn't kept in full.** It's proved to keep its outcome, its next level, and who signed it and when. For the rest, print a record before you reopen it.
- **A tick keeps its grade under new requirements.** A Scratch that was ticked as minor stays minor, even if the sheet takes requirements that call it critical.
- **An open sheet keeps its level when an earlier result is revised.** It keeps the results that it was drawn with, so one that was drawn at Reduced stays there, with no notice, if the lot before it is then rejected.
- **Regrading a minor piece as major can accept a lot,** since it then doesn't count against the minor limit. Four minor pieces in the first sample and five in the second reject the lot. Tick a major fault on one of the four, and it's accepted on the first sample.
- **A correction to an easier level errs toward rejecting.** All the faults that were found among 50 pieces then count against Reduced's limits, which are meant for 40.
- **Reduced can reject more lots than Normal does,** since only its sample sizes are kept in order. Of lots that are 3% major, Reduced accepts 73%, and Normal 83%.

## Data from earlier versions

Everything that an earlier version saved still opens. Reload any open tabs when you release this one. Don't roll it back once a lot's quantities have been corrected, since an earlier version may not read that sheet, or may drop its first quantities or its reserve cartons.

- **An acceptance with more faulty pieces than its level allows in all** opens as a reopened sheet, and says why. It's proved that just those acceptances are reopened, and that they keep their draw, entries and records.
- **A sheet whose cartons were swapped** keeps those that it has now, and "at the draw" means its first quantities. While it has an entry in a carton that was dropped, any new quantities are refused, since that would bring the carton back. Its other details can still be corrected.
- **A sheet that lists its results out of order** keeps them so, but its record and the next sheet count them in order.
- **A rejection's record that eased inspection** keeps what it said. Its repeat gives the lot's own level, or Normal at least, but still doesn't move the supplier.
- **A reopened sheet that doesn't say what was signed** is taken to have the same supplier and results if it still has its hold, or if its results still lead to its record's next level.
- **A band whose levels are out of order** still works. Plan names it, by a check that's proved to find exactly such bands, and *Add a band* won't copy it. It takes any edit that leaves no pair of numbers further out of order, and mending it in that way is only tested.

## Working on it

    stet prove      # proves the rules
    stet test       # runs the tests, some of them in Chromium
    stet release    # writes the site to site/dist

Serve site/dist at the top of a site that answers unknown paths, such as /sheets/1, with index.html. AGENTS.md says where things are in the code.

It uses Stet's look, data_table, icons, dialog, tabs, shortcuts and combobox. These parts were left:

- data_table's grid, because a level's numbers are only valid together, as a part's measurements are, so they're edited in one form. Readings are entered a piece at a time, beside its faults.
- toasts, because each change shows where it's made.
- tooltips, because nothing on a dock's tablet should depend on hovering.

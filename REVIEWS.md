# Reviews

## 2027-01-08, of 09d0c99

I drove the built page in Chromium, and found three bugs. Each case starts with nothing saved, on the starting plan, at Normal. The draw is random, so where a case needs certain cartons, draw until you get them.

### Bugs, worst first

**1. Correcting a mistyped size twice skips the second sample, and accepts the lot.**

- *Input:* Draw 1,000 in cartons of 50, with two cartons up to 10 and two above (I had 4, 5, 13 and 18). Tick Bent on piece 1 of the last carton, and pass the other 19. Press *Pull 20 more*, and pass the rest of the first two cartons. It says "Second sample needed", with 10 still to examine. Correct the size to 500 and save. Then, touching no piece, correct it to 995 and save.
- *Right answer:* "Second sample needed", with 10 still to examine. A lot of 995 has the same cartons, samples and limits as one of 1,000, and the first sample had a major piece. That's what the page says if 1,000 is corrected straight to 995, or to 500 and back to 1,000. SPEC.md: "A lot is never accepted while a required piece is unexamined."
- *What it did:* "Accept the lot. The first sample is complete, and within its limits." The ten sound pieces from the second sample are now in the first, and the bent piece is set aside.

**2. Correcting only the packing turns a rejection into an acceptance, or counts one piece twice.** Both happen when the corrected lot has fewer cartons. README.md has that as an open question, and calls today's answer "the safer choice", but says nothing of either result.

- *Input A:* Draw 1,000 in cartons of 50, with a carton above 10 (I had 2, 9, 10 and 12). Tick Scratch on four of that carton's pieces, and pass the other 16. It's rejected, since the plan rejects at 4. Correct the packing to 100 per carton, and pass the five pieces that it then asks for.
- *Right answer:* Still rejected. It's the same 1,000 pieces under the same limits, and four of the first 20 were scratched. The ticket says that pieces already worked on count toward the new samples, that only those left over are set aside, and that "a fault that was found still counts". None was left over.
- *What it did:* "Accept the lot", on the first sample, with 0 minor and "Set aside: 4 minor". The record then counts as a clean lot toward Reduced. The dialog foretold only "No verdict yet", and said of the work set aside that "its faults count".
- *Input B:* Draw 10 in cartons of 2. Tick Scratch on one piece outside carton 1, and pass the other nine, over both samples. It's accepted, and the whole lot has been examined. Correct the packing to 10 per carton. It asks for more pieces, which can only be ones that she has examined. The scratched one is among them, so tick Scratch on it.
- *Right answer:* Accepted, with one minor piece and nothing more to examine. SPEC.md counts a piece once.
- *What it did:* Rejected it, for "2 pieces counted as minor". The record's rows list 18 pieces from a lot of 10.

**3. A record that's signed late counts out of order, so a supplier escapes Tightened.**

- *Input:* Use lots of 20 in one carton, all from Acme. Draw sheet 1 and pass it, but don't issue it. Draw sheet 2, tick Cracked and issue it. Draw sheet 3 and pass it. Now issue sheet 1, and then sheet 3. Accept and issue sheets 4 and 5. Reject and issue sheet 6.
- *Right answer:* Sheet 6's record says Tightened, and a lot of 4,000 then pulls 80, since lots 2 and 6 are two rejections within five lots. README.md says "Results count in order of delivery, and not of signing, unless a rejection is held", and none is held here. That's what the page gives if sheet 1 is issued at once.
- *What it did:* The record says Normal, and the next lot pulls 50. Receive lists the results as IR-0002, IR-0001, IR-0003, and so on. (A test in suppliers.tests expects this kind of order, though the owner's answer in the ticket of d88ce11 was "Results stay in order of delivery".)

### For the owner to decide

I saw each of these. They look deliberate, but could hurt.

- **Should a corrected lot have to be sampled from as many cartons as Plan says?** Enter 1,000 in cartons of 1,000 by mistake, pass all 20, and correct it to cartons of 50. It's accepted on carton 1 alone, of 20, where Plan opens four. Likewise, 550 corrected to 1,200 in cartons of 50 is accepted though cartons 12 to 24 had no chance of being sampled. The dialog warns of neither. README.md's "Cartons that the lot has gained get the chance that a new draw would give them" is true of the draw, but not of a sample that worked pieces have already filled.
- **Should a smaller lot be able to set aside the piece that called for a second sample?** With 1,000 in cartons of 50, tick Bent on piece 5 of a carton and pass the rest, so a second sample is needed. Correct it to 500 in cartons of 25, and it's accepted on the first sample, though 500 passes no major piece there either. A Bent in carton 20 goes the same way if the lot is corrected to 950, once five more are passed.
- **Should an earlier revision be kept in full?** Reject a lot for a cracked piece with a note, and issue it. Reopen it, clear that piece, pass them all and issue it. Revision 1 can't be seen or printed again. All that's shown of it is "Replaces revision 1 (Rejected)", with who signed and when. A change of supplier between revisions isn't shown at all.
- **Should a slip that's put right bring back the sheet's own samples, if Plan has been edited since the draw?** Pass all 20 of 1,000, and raise that band's first sample to 25. Correct the size to 10,000 and back, and the accepted lot now needs five more. That follows the ticket, but README.md says that such a slip "costs nothing".

Regrading a minor piece as major still accepts a lot, as README.md says, and the owner has already decided that.

### Tried, with nothing found

- 37 random sheets, with 518 steps of ticks, passes, clears, reloads and changes of level, among them 153 corrections of the quantities. After each step I compared every tile, the sample's size and the verdict with a separate model, and with what the dialog had foretold. The model took each piece's tray from the page. No entry was lost or moved to another piece.
- Odd quantities and readings, readings on and just past a limit, a reading that's still being typed at *Issue the record*, and parts with odd or 400-letter names.
- Double clicks on *Draw the cartons*, *Save*, *Cancel* and *Pass the rest* at eight window sizes, and shortcut keys under a dialog.
- A second tab that corrects or issues a sheet under the first one's dialog, and full storage, which shows a notice.
- 3,000 saved sheets, and samples of 500 and 500 corrected between 1 and 1,000,000,000 pieces. No step took over 1.5 s.

I didn't try printing, the CSV, touch, or data saved by an earlier version.

## 2027-01-08, of 30fb22c

I drove the built page in Chromium, with real mouse, key and emulated touch events, and looked where the review above didn't. I found two more bugs. The code hasn't changed since that review, and I didn't try its three again. Each case starts with nothing saved, on the starting plan, at Normal.

### Bugs, worst first

**4. A fault that's pressed straight after typing a reading can be dropped, so a cracked lot is accepted.** The page moves under the press. It gives no warning, beyond the button's staying unticked.

- *Input A, on a phone (touch, 390 × 844):* List Hinge with Length, 75.8 to 76.2 mm, major. Draw 100 hinges in cartons of 10. Type 76 as the first piece's Length, without Enter. Scroll down, and tap Cracked. Give the other four a Length of 76, press *Pass the rest* on both cartons, and issue the record.
- *Right answer:* Rejected, for one critical piece. README.md says that a reading counts "at Enter, or when its field is left", and with Enter first the same tap does tick Cracked.
- *What it did:* It kept the reading and dropped the tick. The record says "Accepted" and "No faults were found."
- *Input B, on the same phone:* Draw 1,000 in cartons of 50. Type 77 as the first piece's Length, without Enter. Scroll down, tap *No faults*, and enter the next piece's 76.
- *Right answer:* One major piece, and 76 on piece 2.
- *What it did:* It dropped the tap and stayed on piece 1, so the 76 replaced the 77. The sheet has no major piece.
- *Input C, with a mouse (1280 × 900):* Give Hinge Plating, at least 8 µm, and Pin play, at most 0.3 mm, as well. Draw 100 in cartons of 10. Enter 76, 10 and "0,1", which is refused. Retype that as 0.1, and click Cracked.
- *Right answer:* Rejected, for one critical piece.
- *What it did:* It ticked nothing, and said "No verdict yet". Passing all five, with good readings, then accepted the lot.

It depends on the window, and on how far it's scrolled. Cracked was dropped as in A at 360 × 740 too, but not in a page that was wider and unscrolled. C also happens at 1920 × 1000 and by touch at 820 × 1180 and 390 × 844, but didn't at 1366 × 650. A tick is also dropped when the reading is itself refused on leaving the field, and at 820 × 1180 when the reading rejects the lot.

**5. A double click removes two of the supplier's results, which can ease inspection.** This one is small, since the list shows what's left.

- *Input:* On Receive, enter 4,000 in cartons of 100, and add Rejected three times. Double-click the × on the first.
- *Right answer:* The result that she clicked goes, as with a double click on a measurement's × on Parts. Two rejections are left, so it's Tightened, and pulls 80.
- *What it did:* It removed the next one too. It's Normal, and pulls 50. A double tap does the same.

### For the owner to decide

I saw both of these. They look deliberate, but could hurt.

- **Should a ticked fault take its new grade when a sheet takes other requirements?** List Hinge, draw 1,000 in cartons of 50, tick Scratch on one piece and pass the rest. On Parts, move Scratch from minor to critical, and take the new requirements on the sheet. The lot is accepted, and its record lists the Scratch as minor, though the sheet's requirements now call it critical. Readings are judged afresh, but ticks aren't.
- **Should an open sheet say when a result that its level rests on has been revised?** Enter nine accepted results for Acme, and accept and issue sheet 1. Draw sheet 2, of 4,000, which is Reduced. Reopen sheet 1, tick Cracked and issue it, so that its record says that the next inspection is Normal. Sheet 2, with nothing examined yet, stays Reduced with no notice, and is accepted on 20 pieces where Normal pulls 50. Its *Correct details* still lists "Accepted IR-0001", which can't be changed there.

### Tried, with nothing found

- Printing to A4 from dark mode, with ten long measurements, the widest numbers, long notes and 60 findings over five pages.
- The CSV, with quotes, commas, accents and names that start like formulas. Its times are in UTC, and marked so, where Register gives the local date.
- Issued, reopened and open sheets and an edited plan, saved by builds of three earlier versions and then opened in this one. They read the same, and the reopened one could be corrected and issued.
- Killing the browser just after a record and a plan edit, a frozen tab, a tab brought back by Back, and editing a part with storage full, which keeps the old part and warns.
- Jumping through history to another sheet under *Correct details*, shortcut keys with Ctrl, Alt or Meta, fast typing in a note, bad numbers in Plan's rule for tightening, and "4.000" and the like as a size, in English and German.
- Double taps on tiles and on *No faults*, on a phone and a tablet.
- 2,000 sheets from one supplier, each listing all the results before it. The page took 5 s to load, and was quick after that.

I didn't try another browser, a real phone with its keyboard up, or a screen reader.

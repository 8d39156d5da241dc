# Reviews

## 2027-01-08, of commit 1dd9c58

I found no wrong count, miss, product or hold, and nothing wrong in putting a step in. There are three
small bugs elsewhere.

### What I tried

All of it was on the built page, in headless Chromium.

- About 7,400 random taps, steps put in, corrections, Undos and Redos, in 120 observations, half with
  random site rules. The steps, times, counts, misses, gloves, products and units' statuses all matched
  a model that I wrote apart from the project's.
- Waiting to add a step, with keys, double taps and five screen sizes. Two tabs, a frozen tab, Back from
  another page, a reload straight after a tap, and storage that's full or won't open.
- Rules files that are cut short, reordered, loaded twice or have a thing twice. Odd names, lots and
  serials. Sorting, searching and deleting among 60 reports. Printing long notes to a PDF in dark mode.
- 3,000 steps (a tap took 0.2 s and the report 2 s), 1,201 units, and 100 reports of 1,000 steps (their
  list took 1.2 s).

### Bugs

1. **A lot or a serial that looks like a month and a number isn't protected in the units' CSV.**
   - Input: type the lot `JAN27` and the serial `MAR12` (or `SEP-27`). Left touches Cart and Device.
     Finish, and tap "Download units".
   - Right: `'JAN27` and `'MAR12`. README.md says that a lot or a serial that a spreadsheet would change
     has a `'` before it. Otherwise the list of units to hold has dates in place of them.
   - Seen: `JAN27` and `MAR12`, with no `'`, though `007` and `12-2027` get one. I had no spreadsheet to
     open it in, but `stet doc csv.Writer.for_people` names MAR12 as a code that's read as a date.
2. **If the browser's storage won't open, the page says that there are no reports.**
   - Input: save some reports, make `indexedDB.open` throw, and load Reports. I forced that failure with
     a script, and didn't see Chromium fail so by itself.
   - Right: a warning that the reports can't be read. README.md says that the page says so, and a trainer
     with no backup would otherwise take them to be gone.
   - Seen: "There are no reports yet", with 59 saved, and no warning. The pad opens empty, and warns only
     after a tap, that it couldn't save.
3. **A thing can be given a name that doesn't show.** This is unlikely by accident.
   - Input: in Site rules, paste U+2800 (the blank Braille pattern) as Cart's name, and save.
   - Right: "Give it a name.", since README.md says that a name has to show.
   - Seen: it's saved, and the list reads "Gown, , Phone, and Computer".

### For the owner to decide

Each of these is as README.md says, or is left open by it, but could hurt someone.

- **Should putting in a "Next unit" ask which part keeps the serial?** Left touches Device, Cart and
  Device. The trainer types the second device's serial, SN-2, and then puts the forgotten "Next unit"
  before step 2. The report has SN-2 as "Not reached", and the unit to hold has no serial. Put before
  step 1, it leaves the serial on a unit with no steps at all. Nothing warns of either.
- **Should a join warn when it drops a serial?** With units SN-1 and SN-2, putting in a "Next unit" a
  little later and removing the misplaced one loses SN-2, though there are still two units.
- **Should the pad warn of a step that's added to an old report's end?** The wait covers one tap. Put a
  cleaning of Left into a report from four days ago, and then clean Right too. That one goes at the end,
  and a 10-second observation is 112 hours long. This was settled before steps could be put in.
- **Should "Use the new rules for it" ask first on a reopened report?** With Cart since made a shared
  surface, one tap takes an old report from 1 missed to 0. After finishing, Undo can't take that back,
  and the report doesn't say that it was rescored.
- **Should the pad say how to record work through a tool?** Left touches Cart and Driver, and uses it on
  the Device that Right holds. Tapped as just those touches, that's a miss but "No unit needs holding".
  Only README.md says to tap the product after the tool.
- **Should the CSV protect the assembler and the station too?** A badge number `0042` and a station `3-1`
  have no `'`, so a spreadsheet would change them.

## 2027-01-09, of commit 86cdcf1

I found one bug, which loses typed text. I found no wrong miss, chain or hold. The code hasn't changed
since the last review, so I didn't try its three bugs again.

### What I tried

All of it was on the built page, in headless Chromium, and where the last review didn't look.

- The reports of 400 random records, half with random site rules. Their 1,065 misses and 2,127 chains
  matched a model that I wrote apart from the project's: each miss's sources, time, reach and later
  touches, each link of each chain, and the things to wipe down.
- Keys that are held down, keys in a menu or a dialog, Caps Lock, a barcode scanner's keystrokes, Chinese
  input, and typing in the middle of a field. The replay, and clicks on a scrolled timeline.
- Printing 8 and 200 units to sheets in a PDF. Touch screens from 320 by 568 up, and a phone on its side.
- Four languages and time zones around New Year, and CSVs with formulas, quotes and 19-digit serials.
  Rules files with a byte-order mark, CR LF or another encoding. Odd addresses, and plain HTTP.
- Killing the browser just after a tap, and clearing the site's data while the pad is open.
- Records in which a dirty surface or tray is never wiped. A tap took up to 0.25 s at 1,600 steps, and
  1.6 s at 3,000.

### Bugs

1. **Holding down Ctrl+Z on the pad erases the serial, the lot and the assembler's name.**
   - Input: type the assembler `Dana`, the lot `L77` and the serial `SN1`. With the mouse, record Left
     touching Cart, Device and Pouch. Then hold Ctrl+Z until the key repeats, as one would to take back
     several taps.
   - Right: only steps are taken back, as with separate presses. README.md says that Undo takes back a
     tap, and that "typing isn't a step for Undo".
   - Seen: the touch of Pouch goes. Then the first repeat empties the serial, the second the lot, and the
     third the assembler. That's saved, with no warning. The Redo button brings back the step, but none of
     the text. The report is headed "Unnamed assembler", has no lot, and no longer lists a unit to hold.
     Ctrl+Shift+Z restores the text only with the cursor in a field, and not after finishing.

### For the owner to decide

Each of these is as README.md says, or is left open by it, but could hurt someone.

- **Should "Next unit" put the cursor in Serial?** README.md says to tap it and type the serial, but the
  field needs a tap too. Without that, a scanner's `20417` and Enter lose the serial and begin another
  unit. Worse, after Left touches Cart and N is pressed, typing `b204` records "Clean both". Left's next
  touch of Device is then no miss, the score is 1 of 1 in time, and the unit isn't held.
- **Should a long timeline print in several strips?** It's squeezed into one. At 204 steps, the marks run
  together, and the next ones cover a miss's number. At 200 units, 195 of them held, Device's lane is a
  solid green bar. The sentences and the chains are still right.
- **Should the pad fit a phone on its side?** At 844 by 390, it runs 158 pixels below the screen. While it
  waits to add a step, the glove buttons are out of view, and so is most of the bench's last row.
- **Should a report keep its table of units once its only serial is erased?** Erase that serial, and then
  tap Lot or "Download units". The table goes and the tap does nothing. Typing the right serial then
  takes reopening the report, which finishes whichever observation is on the pad.
- **Should Undo go back more than 100 changes?** After 105 steps, the first five can only be removed from
  their menus. Neither the pad nor README.md gives the limit.
- **Should a rule that's just been saved outlast a killed browser, as steps do?** README.md says that it
  may not. I set Cart to "Change gloves after", recorded three steps and killed it. The steps were kept,
  but the site's rule was lost, and the pad offered the earlier rules as "the new rules".

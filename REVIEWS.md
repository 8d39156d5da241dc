# Reviews

## 2027-01-08, of commit 1dd9c58

I found no wrong count, miss, product or hold, and nothing wrong in putting a step in. There are three
small bugs elsewhere.

### What I tried

All of it was on the built page, in headless Chromium.

- About 7,400 random taps, steps put in, corrections, Undos and Redos, in 120 observations, half with
  random site rules. The steps, times, counts, misses, gloves, products and units' statuses all matched
  a model that I wrote apart from the project's.
- Waiting to add a step, with keys, double taps and five screen sizes. Two tabs, a frozen tab, Back from
  another page, a reload straight after a tap, and storage that's full or won't open.
- Rules files that are cut short, reordered, loaded twice or have a thing twice. Odd names, lots and
  serials. Sorting, searching and deleting among 60 reports. Printing long notes to a PDF in dark mode.
- 3,000 steps (a tap took 0.2 s and the report 2 s), 1,201 units, and 100 reports of 1,000 steps (their
  list took 1.2 s).

### Bugs

1. **A lot or a serial that looks like a month and a number isn't protected in the units' CSV.**
   - Input: type the lot `JAN27` and the serial `MAR12` (or `SEP-27`). Left touches Cart and Device.
     Finish, and tap "Download units".
   - Right: `'JAN27` and `'MAR12`. README.md says that a lot or a serial that a spreadsheet would change
     has a `'` before it. Otherwise the list of units to hold has dates in place of them.
   - Seen: `JAN27` and `MAR12`, with no `'`, though `007` and `12-2027` get one. I had no spreadsheet to
     open it in, but `stet doc csv.Writer.for_people` names MAR12 as a code that's read as a date.
2. **If the browser's storage won't open, the page says that there are no reports.**
   - Input: save some reports, make `indexedDB.open` throw, and load Reports. I forced that failure with
     a script, and didn't see Chromium fail so by itself.
   - Right: a warning that the reports can't be read. README.md says that the page says so, and a trainer
     with no backup would otherwise take them to be gone.
   - Seen: "There are no reports yet", with 59 saved, and no warning. The pad opens empty, and warns only
     after a tap, that it couldn't save.
3. **A thing can be given a name that doesn't show.** This is unlikely by accident.
   - Input: in Site rules, paste U+2800 (the blank Braille pattern) as Cart's name, and save.
   - Right: "Give it a name.", since README.md says that a name has to show.
   - Seen: it's saved, and the list reads "Gown, , Phone, and Computer".

### For the owner to decide

Each of these is as README.md says, or is left open by it, but could hurt someone.

- **Should putting in a "Next unit" ask which part keeps the serial?** Left touches Device, Cart and
  Device. The trainer types the second device's serial, SN-2, and then puts the forgotten "Next unit"
  before step 2. The report has SN-2 as "Not reached", and the unit to hold has no serial. Put before
  step 1, it leaves the serial on a unit with no steps at all. Nothing warns of either.
- **Should a join warn when it drops a serial?** With units SN-1 and SN-2, putting in a "Next unit" a
  little later and removing the misplaced one loses SN-2, though there are still two units.
- **Should the pad warn of a step that's added to an old report's end?** The wait covers one tap. Put a
  cleaning of Left into a report from four days ago, and then clean Right too. That one goes at the end,
  and a 10-second observation is 112 hours long. This was settled before steps could be put in.
- **Should "Use the new rules for it" ask first on a reopened report?** With Cart since made a shared
  surface, one tap takes an old report from 1 missed to 0. After finishing, Undo can't take that back,
  and the report doesn't say that it was rescored.
- **Should the pad say how to record work through a tool?** Left touches Cart and Driver, and uses it on
  the Device that Right holds. Tapped as just those touches, that's a miss but "No unit needs holding".
  Only README.md says to tap the product after the tool.
- **Should the CSV protect the assembler and the station too?** A badge number `0042` and a station `3-1`
  have no `'`, so a spreadsheet would change them.

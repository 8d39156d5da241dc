# Glove Touch Observer

This page is for a trainer in a medical device cleanroom. She watches an assembler, and taps what each
hand touches on a picture of the bench. The page works out which glove cleanings were needed and which
were missed. Its report gives the chain of touches behind each miss, and says which units to hold. A
unit is one device that's being built.

It's a coaching aid that follows *possible* contamination, and isn't a validated quality record. It has
no server, and keeps everything in the browser.

## Starting it

You need Stet, and Node 22.15 or later. Run `stet run --watch` in this folder, and open
http://127.0.0.1:8080. To put the page on a tablet, run `stet release`, and serve site/dist at the top
of any static site.

## Recording an observation

The page opens on the pad, under Observe. Tap Left or Right, and then the thing that was touched. The
hand stays chosen until you tap the other, or record a wipe. Tap Clean or Change under a glove when that
happens, and Next unit when the next device begins.

Try this on an empty pad. Under the starting rules, a glove has to be cleaned after Cart, and changed
after Face.

| Step | You tap | The log says | Its finding |
|-|-|-|-|
| 1 | Left, and then Cart | Left glove → Cart | Calls for a cleaning |
| 2 | Clean, under Left | Left glove cleaned | In time |
| 3 | Device | Left glove → Device | |
| 4 | Next unit | Unit 2 began | |
| 5 | Face | Left glove → Face | Calls for a change |
| 6 | Device | Left glove → Device | Miss 1: not changed first |

Now tap "Finish and see the report". Under its heading, the report says:

> 50% of the needed cleanings were done in time.
>
> Contamination may have reached product: Device.
>
> Hold 1 of 2 units: 2.

Needed is 2, In time is 1 and Missed is 1. Unit 1 is "Not reached", and unit 2 is "Hold". The miss is
headed "Left glove wasn't changed", and its chain goes from Face to Left glove to Device.

There's a little more to know before you watch real work:

- **Check Site rules first,** since the starting rules are only an example. Tap each thing on the bench
  to name it and give it a rule. You can save your rules to a file, and load them on another tablet.
- **For work that's done through a tool,** tap the tool and then the product.
- **When a tool is wiped or one product is replaced,** tap "Wipe or replace", and then that thing.
- **To give a unit a serial,** type or scan it and press Enter. **Tap the Serial field first, unless the
  unit before had one.**
- **If you slip,** Undo takes back a tap, and each step's menu corrects it or adds a step before it.
  Press `?` for a list of the keys.
- **Each report is kept under Reports.** It has a replay, a timeline and room for notes. You can print
  it, and download its steps and its units as CSV. The empty pad offers a longer example.

## How far to trust it

**The working out is proved,** for every record and every set of site rules. That covers where
contamination may have gone, which cleanings were in time or missed, the chains, the products that were
reached and the units to hold. It's also proved that a correction neither loses nor retimes another
step, and that the page asks before it deletes a report.

**The rest is only tested.** That includes whether the screen, the printout and the CSVs show those
answers, what each tap and key records, Undo's history, and saving. Stet's pages are experimental, and
this one has only been tried in Chromium. Nothing can make up for a touch that wasn't tapped.

[What's proved](#whats-proved) and [What's only tested](#whats-only-tested) have the detail.

## Rules that must always hold

- Contamination passes only forward in time, and only through recorded contact.
- Changing one glove clears neither the other glove nor any tool.
- Each missed cleaning is counted once, however many later touches it affects.
- A unit that contamination may have reached is always held, and no step after its end can hold or
  release it.
- "Next unit" gives the same counts, misses and products as replacing its products one by one.
- A serial stays on its unit through any correction, Undo or Redo, unless two units are joined. In a
  unit that's split, it stays on the part that was chosen.
- Times never run backward, and moving a step or putting one in changes no other step's time.
- A record with a step put in has the same findings as one that was tapped in that order. Its other
  steps keep their order, and it keeps its start and its length.
- Keys that are pressed in a field never record a step, and keys that are pressed outside one never
  edit its text.
- No report is lost unless the trainer says yes to deleting that very report.
- A saved report opens with the counts, misses and products that it had when it was saved.
- The page never says that there are no reports, or that one was deleted, when it couldn't read them.

## The other rules

### Contamination and misses

- **A source, such as the face or the cart, is always dirty.** Its rule alone says whether a cleaning
  will do after it, since it doesn't pass on what another source left on it. A site that wants more
  sets it to "Change gloves after".
- **Any other contact goes both ways,** and a thing stays contaminated until it's wiped or replaced.
  Nothing wears off with time, and there's no rule such as "change every 30 minutes".
- **A cleaning is missed at the touch that first takes some contamination to a product or a tool.** All
  that follows belongs to that miss, even after a fresh glove picks it up again.
- **A shared surface passes contamination on, but touching one isn't a miss.** Each cleaning after a
  dirty one counts, until that contamination causes a miss. Later trips to the surface earn neither
  credit nor blame.
- **Each glove counts by itself.** Several sources on one glove make one miss, since one cleaning or
  change would have done. Going back to a source after a miss calls for another cleaning. Two gloves
  that are both due need two cleanings, even for the same contamination, so they can make two misses.
  Each of those lists all that the contamination reached from then on.
- **A cleaning is in time if it removes all that the glove could still have caused a miss with.** If the
  glove still needs a change for an earlier miss, the cleaning keeps its credit, and reads "In time, but
  it still needs a change".
- **Needed is in time plus missed.** A cleaning that's still due when the record ends is shown, but not
  counted.

### A site's rules

- **An observation keeps the rules that it began with,** until the trainer taps "Use the new rules for
  it" on the pad. Undo can take that back.
- **A thing that's taken off the pad keeps its name and its rule,** so a recorded touch of it still
  counts.
- **Each product is "Part of each unit" or "Stays on the bench".** Unless a site says otherwise, only
  those in Device's and Pouch's places are part of each unit, in older rules, files and reports too.
- **Each thing has its own name,** of at most 24 characters as a browser counts them. It has to show,
  and can't be a glove's. Case, extra spaces and invisible characters don't make two names different.
  The form refuses any other name, and a rules file that has one isn't loaded. Saved rules and reports
  that already have such a name open with it, and the form asks for a better one when that thing is
  next edited.

### Units

- **An observation begins on unit 1, and only "Next unit" begins another.** That one step replaces the
  products that are part of each unit, by the observation's own rules, and clears nothing else. It can
  be undone, removed or moved, but never past another like it. Removing one joins two units, and putting
  one in splits a unit. Units are numbered in order.
- **A unit is "Hold" exactly when, during it, a glove touched any product while either had
  contamination on it.** That includes a tray that stays on the bench, and replacing the product doesn't
  release the unit. Its misses are all those whose contamination was in such a touch, at or after that
  miss.
- **Any other unit is "Not reached",** or "No product touched" if none was. Those last are listed, but
  left out of the totals.
- **A unit that returns to the bench is taken for a new one.** It starts clean, and its earlier row
  keeps its status.

### Serials

- **A serial is only ever typed or scanned,** on the pad or in a report, and that isn't a step for Undo.
  One with nothing that shows is blank. Units whose serials match, as names do, are each marked
  "Repeated serial", but are judged separately.
- **"Next unit" or N at the record's end puts the cursor in Serial exactly if the unit that it ends has
  a serial.** Otherwise the field needs a tap. Without that tap, what's typed or scanned is taken as the
  pad's keys, and Enter presses whichever button was last tapped. While the cursor is there, the pad
  says "Type or scan the serial, then press Enter."
- **Undoing a "Next unit" takes the new unit's serial away with it,** and Redo brings it back.
- **Two units that are joined keep the earlier serial,** or the later if the earlier is blank. Undo
  restores both. If the serial was edited after the join, the edit stays, on the unit whose serial it
  replaced, or on the earlier if both were blank. Redo joins them by their serials as they are then.
- **Before it splits a unit that has a serial, the pad asks "Which unit is SN-2?",** and offers the two
  parts by their new numbers. The other part's serial is blank, and each later unit keeps its own under
  its new number. The question opens on Cancel, so that a stray Enter doesn't answer it. Cancel or Escape
  adds nothing, and the pad keeps waiting.
- **One Undo of a split gives back the one unit,** with the chosen part's serial as it then reads. The
  other part's comes back with Redo, which never asks. Where nothing was asked, the earlier part counts
  as chosen, even for a serial that's typed between the Undo and the Redo.

### Times, corrections and putting a step in

- **A step's time is from the first step,** and is written as "+11:06". An observation's length and the
  CSV's seconds have no plus sign.
- **A step that's moved earlier takes the time of the step that it passes.** One that's left at the end
  keeps the time of its tap. So a step that's added to a report the next day, and isn't moved, makes the
  observation a day long.
- **After "Add a step before this", whatever is recorded next goes just before that step,** and takes
  its time. "Clean both" and "Change both" put both their steps there, and one Undo takes them back.
  After that, steps go at the end again.
- **While it waits, the pad says "Adding before",** and the log marks the place. The bench, the gloves
  and the unit still show the end of the record.
- **The wait ends, with nothing added,** on Cancel, Escape, Undo, Redo, any other change to the steps,
  or leaving the pad. The keys for Undo and Redo end it even with nothing to take back or redo. Another
  tab ends it only by changing the steps, or which observation is on the pad.
- **The wait goes on through whatever changes no step,** such as choosing a hand or "Wipe or replace", a
  refused tap, typing, swapping sides or taking the new rules. Escape in a menu or a dialog only closes
  that.

### Keys

- **Enter in any of the pad's fields** keeps the text, records nothing and gives the keys back.
- **In a field, an Undo or Redo key is the browser's own,** and works on the latest typing only if that
  was in the same field. But straight after "Next unit", and until something is typed, Ctrl+Z in Serial
  takes back that step.
- **A held Undo or Redo key counts as one press,** on every screen. A key that's still held down when
  the cursor gets to Serial types nothing.

### Reports and their CSVs

- **A report opens at its top,** with the replay and the timeline on the first miss, if there is one. A
  miss's chains that have the "missed" mark come first, and any others are under "How else it spread".
- **A report speaks of units only if it has a "Next unit" step or a serial.**
- **The lot is typed on the pad, or above a report's table of units.** It's shown in the report's
  heading, with or without units, and Reports can be searched by it.
- **Reopening a report finishes whichever observation was on the pad.**
- **If the browser's storage won't open,** the pad, Reports and a report's address say "Your saved
  reports can't be read just now. Try reloading." The pad still takes steps, but they may not be saved.
- **In both CSVs, an assembler, station, lot or serial has a `'` before it** if a spreadsheet would run
  it or change it as a number, such as 007 or 3-1. So does one that's just an English month and a
  number, in either order and any case, such as JAN27 or 12 March. The month has to be in full or three
  letters, with one space, hyphen or slash between, or nothing.

### Fitting the screen

- **A name is shown in full** on the bench and in the timeline. It wraps, within a word if it must, and
  the pictures shrink to leave it room. On a screen that's too small for all the names even then, the
  bench scrolls. Only a saved name that's over the limit is cut short.
- **On a phone, the pad hides the title bar,** so that "Next unit" takes no room from the bench.
- **"Adding before" takes its room from the bench,** so the buttons below stay where they are.
- **The timeline has an arrow on each side where there's more.** The words "Scroll for more" are beside
  it in browsers that have CSS's scroll-state queries, as Chromium does.
- **A unit is headed "Unit 3" wherever the report shows units as cards.** In the table, and on paper,
  it's "3" under the heading "Unit".

## Limits

- **Reports live only in this browser, and have no backup.** The browser may clear them, and a CSV can't
  be loaded back. A browser that's killed can also lose the last minute of edits to the site's rules.
- **Undo goes back 100 changes.** An earlier step can still be removed from its menu.
- **New rules rescore a reopened report without asking,** at a tap on "Use the new rules for it". Once
  it's finished again, Undo can't take that back.
- **Erasing a report's only serial can hide its units** until it's reopened on the pad, and given one.
- **A spreadsheet may still take some words for dates.** SEPT27, 12-Mar-27 and a month in another
  language get no `'`.
- **A long timeline prints in one strip,** so its marks can run together.
- **The pad doesn't fit a phone on its side.**
- **A blank Braille character (U+2800) passes as a name,** though it doesn't show.
- **A very long record is slow.** In headless Chromium, with 1,000 steps and 86 misses, a tap took about
  0.1 s and the report about 3 s. At 3,000 steps, a tap took over a second. With 200 units in 600 steps,
  a tap took under 0.1 s, and a letter of a serial in the report about 0.15 s.

## What's proved

These hold for every record and every set of site rules. site/src/rules/meaning.stet defines their
terms: which touches count, which glove they dirty, how contamination moves, what clears it, what
holds a unit, and what's due, missed or in time. It calls no code but the lookup of a thing's rule,
so a slip in the code can't change it. Read it to see just what's promised.

**Where contamination goes** (trails.stet)

- The page finds it on a place exactly when the definition does, in which it moves only by a
  recorded contact (`follow`).
- It's nowhere before its source is touched, and nothing that's recorded later alters where it was
  (`passes_only_forward`).
- A change clears that glove, and leaves the other glove and every thing as they were
  (`a_change_clears_one_glove`).

**The score** (misses.stet and findings.stet)

- A glove "needs changing" exactly when something on it came from a source that calls for a change,
  and "needs cleaning" when it has anything else (`load`). What it's due is chosen in the same way,
  from what hasn't been counted yet (`due`), and a miss names what was due
  (`a_miss_names_what_was_due`).
- The misses are exactly the touches of a product or a tool by a glove that was due (`find_misses`).
  No touch of a source is behind two misses of one glove. It's behind one of each only if both gloves
  were due for it before the first of those (`each_is_counted_once`).
- Contamination is never on a product or a tool without a miss that answers for it
  (`nothing_goes_unreported`), and no clean glove is blamed (`nobody_is_wrongly_blamed`).
- The counts of cleanings in time and missed are exact (`tally`). The percentage is rounded down, and
  is never 100 if anything was missed (`percent_in_time`).
- Each step gets the one verdict that it deserves (`verdict`). The finding on a cleaning or a change
  ends in "needs a change" exactly when it leaves something on the glove
  (`an_unfit_glove_is_never_passed`, in wording.stet).

**The report** (findings.stet, jobs.stet, chains.stet and lanes.stet)

- The products that it names are exactly those that had contamination on them at any time, even if
  they were then replaced. So it finds none only if no recorded touch brought any
  (`products_reached`). Each is listed under a miss (`every_product_has_its_miss`).
- "Before work goes on" has exactly the gloves and other things that are dirty at the end, with what
  each glove needs, and the products that were reached (`jobs_left`).
- For each miss, the sources, the products and tools reached, the count of later touches and the
  last cleaning that was in vain are exact (`sources`, `reached`, `touches_affected` and
  `cleaning_in_vain`).
- Each of a miss's chains begins at a touch of a source that's behind that miss, and ends on a
  product or a tool. Each link is a later recorded contact, from a place that still had that
  contamination. Between them the chains show every source, every product and tool reached, and the
  missed touch itself (`explain`). They're split into just those that have that touch, of which there's
  at least one, and the others (`split_by_missed_touch`).
- A timeline lane's spans give just what was on that place after each step (`spans`).

**Units** (units.stet, unit_harms.stet and replacing.stet)

- Each unit's start, status, misses and the touch that first held it are exact (`all_units`). So are
  the units to hold, their total, and each miss's units (`holds` and `held_for`). Writing them as
  "7 to 20" neither drops nor adds one (`runs`). The pad's "Hold" comes from the same `status`.
- If contamination is ever on a product that's part of a unit, that unit is held
  (`a_reached_unit_is_held`). No step after the "Next unit" that ended a unit changes its status or
  the touch that held it (`an_ended_unit_is_settled`). A step that's put in before that one can.
- A unit is held exactly when the report lists a miss against it, and the product that held it is named
  (`every_hold_is_explained` and `a_unit_with_a_miss_is_held`). That miss may have happened during an
  earlier unit, and a miss that reaches only a tool holds none.
- "Next unit" clears the products that are part of each unit, and nothing else (`Act.clears`). Writing
  any one of those steps out as replacements, in any order, gives the same counts, the same missed
  touches and the same products (`a_new_unit_scores_as_replacing_does`).

**What must never happen** (harms.stet). These don't use the definitions, so they check those too.

- A glove that goes from a source to a product without what the site asks for always gets that
  product named, a miss counted and the unit held. So does one that goes by way of an unwiped tool or
  surface, whichever gloves are changed or units begun while the contamination waits there.
- If a glove isn't cleaned or changed as its source asks, its next touch of a product or a tool is a
  miss of its own, whatever the other glove does.
- A cleaning that's due stays due until that glove is cleaned or changed in time, or has a miss.
- A product is never named beside a perfect score.
- Someone whose very next step after touching a source is always the cleaning or change that it asks
  for has no miss and no product named.
- Cleaning or changing a glove twice in a row earns nothing the second time.

**The record** (observation.stet and its parts, and serials.stet)

- A record's times never run backward. A new step goes at the end, unless it's put in. A correction
  swaps one step's hand, moves it up by one or removes it, and changes nothing else. A step that's
  moved takes the time of the one that it passes, and every other step keeps its own. No "Next unit"
  passes another.
- Steps that are put in go just before the step that's given, at its time. Every other step keeps its
  time and order, and the record keeps its start and length (`Record.put_in`). Its findings are those
  of a record that was tapped in that order (`putting_in_is_as_tapping`).
- A record has one serial for each unit, and a new unit's is blank. Putting a step in or correcting one
  leaves each serial on its unit, with two exceptions. Two units that are joined keep only one serial.
  A unit that's split has its serial on the part that was chosen, and a blank one on the other.
- Undo and Redo leave each serial on its unit, once they know which units the change joined or added
  (`undo_to` and `redo_to`). For a split, they pass the serial between the whole unit and the part that
  was chosen (`a_serial_stays_with_its_part`). Keeping track of the changes, in edits.stet and
  changes.stet, is only tested.
- A serial is marked as repeated exactly when it isn't blank and another unit's matches (`repeats`).

**Names, and asking first** (site_rules.stet, wording.stet, saved.stet and app.stet)

- The form refuses a name exactly when it's too long, is blank, or is another thing's or a glove's
  (`SiteRules.set`). A rules file with such a name is never taken on (`saved.replace_rules`). Under rules
  that have none, no thing shares a name with another or with a glove (`places_are_told_apart`).
- The page deletes a report only after a yes to deleting that very report (`archive.remove`). It
  replaces all of a site's rules only after a yes to some question (`saved.replace_rules`). Both
  claims rely on Stet's experimental model of a page.

### Where the proofs stop

- They cover the answers that the rules work out. That the screen, the printout and the CSV show those
  answers, for the right observation, is only tested. The one wording that's proved is "needs a change".
- They take a site's rules and the trainer's taps as given. Contamination on a tool reaches a product
  only if she taps a touch that takes it there.
- Of "No report is lost", only the asking before a delete is proved. That the question names the
  report, and that no report is overwritten or emptied, is only tested. No claim covers the browser's
  storage, or code that reaches it other than through archive.stet.
- Which names and serials count as the same, or as blank, is only tested, since the claims share
  `name_key` with the code. So is which serial comes back when a join is undone (`gives_way`).
- Working out the findings never goes out of range or divides by zero, if the page asks about a step or
  a miss that exists. That it does, and that Undo and Redo never crash, is only tested. Nothing bounds
  the time taken, or the length of a chain.

### What's checked as it runs

- Whatever is read from storage or a file has a thing for every spot, no blank name, a serial for each
  unit, and times that don't run backward. The page says so if saved rules or a report can't be read.
- The starting rules' names are checked each time that those rules are made.

## What's only tested

- **The report's wording is tested against a plain model** (plain_model.tests). Page tests open reports
  of generated records, and compare the figures, the sentences on product and on units, the table of
  units, each miss's story and the jobs. They read each drawn chain back too (reading_back.tests).
- **Reports that earlier versions saved** are opened, and their counts, misses and products are checked
  (older_reports.tests).
- **Two rules on units are only tested.** A unit's list of misses is settled once it has ended, and each
  miss has the same sources and reach whether its products were replaced by "Next unit" or one by one.
- **Serials are followed through generated runs** of additions, corrections, typing, Undo and Redo, and
  compared with a model that follows each device (edits.tests).
- **The pad's wait is tested by taps.** Those check where a step goes and what ends the wait
  (putting_in.tests), and that the pad asks before a split and acts on the answer (splitting.tests).
- **Generated runs of keys and taps** are compared with a model of the steps, the fields and the cursor
  (typing.tests). Other tests check that no Undo or Redo key changes a field that the cursor isn't in
  (undo_keys.tests), and that keys sent as fast as a scanner's all reach Serial (test/scanner.mjs). No
  real scanner or on-screen keyboard has been tried.
- **The order of things in a report is only tested.** So is that no source or thing is named twice, that
  a chain takes the earliest way to a thing and isn't just the start of another, and which lanes a
  timeline has.
- **A script makes the browser's storage refuse,** which a page test can't do. It checks what the page
  then says, and that a saved example isn't overwritten (test/refused_storage.mjs).
- **Both CSVs are read back,** to check which cells get a `'` (spreadsheet.tests). No test opens one in a
  spreadsheet.
- **The layout is measured in Chromium, with its fonts** (layout.tests). With the longest name on every
  thing, the names are whole and don't overlap, on screens from 360 by 740 to 1180 by 820. A report of
  200 units is whole under the print styles, but no test makes sheets.
- **Page tests cover the rest,** which is all else that's drawn, the taps, Undo, saving, rules files, and
  that an observation keeps its rules. They also try two tabs, random taps, a record of 1,000 steps and
  the example above (readme.tests).

## The code

The page is written in Stet. Check a change with `stet prove --thorough`, and then
`stet test --thorough --scripts`, which needs Chromium.

**site/src/rules has the rules,** with no page in them. Its proofs folder has the longer proofs, and the
two claims on a record that has had steps put in.

| File | What it has |
|-|-|
| site_rules.stet, acts.stet | The things on a bench, and what can be recorded |
| observation.stet | An observation and its record, as they're saved |
| corrections.stet | Putting a step in, and correcting one |
| edits.stet | Undo's history |
| serials.stet, renumbering.stet | Joining and matching serials, and keeping them on their units through Undo and Redo |
| trails.stet, misses.stet, findings.stet | Where contamination went, the misses, and each step's verdict |
| chains.stet, units.stet, jobs.stet, lanes.stet | A report's chains, holds, jobs and timeline |
| example.stet | The example report |
| meaning.stet | The definitions that the claims use |
| harms.stet, unit_harms.stet, replacing.stet | Further claims, none of which runs |

meaning.stet, the other spec functions, plain_model.tests and the tests' own models and wording look
like copies of the code. They're what checks it, so keep them apart from it.

**site/src has the page's state,** and the words that it writes.

| File | What it has |
|-|-|
| app.stet | The frame, which screen shows, and the claims on deleting and replacing |
| pad.stet | What each tap on the pad does, including "Next unit" |
| waiting.stet | The wait to put a step in, with its question |
| changes.stet | Every change that the pad makes to its observation, and Undo |
| saved.stet, archive.stet | What the browser keeps, and the store of observations under that |
| wording.stet, spreadsheet.stet | The page's sentences, and both CSVs |
| ids.stet | The ids of the two elements that other files send the focus to |

A tap goes from a view through pad.stet and changes.stet to saved.stet.

**site/src/views draws it.** The screens are observe.stet, report_list.stet, report.stet and
rules_screen.stet. keys.stet says what each key does, and the other files are parts of the screens. A
view's styles are beside it, and the drawings are in site/public/things.

**The tests are filed by subject.** The rules' tests are beside them, and the page's are in site/src,
where they share helpers.tests. The scripts in test/ drive the built page.

The page uses Stet's look, icons, data table, undo, dialogs, menus, toasts, tooltips, shortcuts and file
button. It leaves out these parts:

- **sortable,** because a finger that rests on the log shouldn't reorder evidence. A step's menu
  moves it, or adds one before it.
- **tree_view,** because a chain is read from end to end and printed, and never folded.
- **zoomable** and **panes,** because the bench has to stay put under a quick finger.
- **tabs,** because the screens are links, so that Back works.
- **combobox,** because the only list to pick from is short enough for a plain select.

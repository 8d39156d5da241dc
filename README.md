# Glove Touch Observer

An observation pad for a trainer in a medical device cleanroom. She records what an assembler
touches, and the page works out which glove cleanings were needed and which were missed, with the
chain of touches behind each miss and the units to hold. It has no server, and keeps everything in
the browser.

It's written in Stet, whose pages are experimental. It has only been tried in Chromium. It's a
coaching aid that follows *possible* contamination, and isn't a validated quality record.

## Using it

1. **Site rules.** Tap each thing on the bench to name it and give it a rule. The starting rules are
   only an example. Save yours to a file to put them on another tablet.
2. **Observe.** Tap Left or Right, and then the thing touched. The hand stays chosen until you tap
   the other, or record a wipe. Tap Clean or Change when that happens, and Wipe or replace when a
   tool is wiped or one product is replaced. Tap Next unit when the next device begins. For a
   serial, type or scan it and press Enter, but **tap the Serial field first unless the unit before
   had one.** For work done through a tool, tap the tool and then the product. Undo takes back a
   tap, each step's menu corrects it or adds a step before it, and `?` lists the keys.
3. **Reports.** Finishing gives a report with each miss and its chains, a replay, a timeline and room
   for notes. If you recorded units, it lists them and says which to hold. It can be printed, and its
   steps and its units downloaded as CSV. The empty pad offers an example.

To run it, with Node 22.15 or later:

    stet run --watch    # serves it at http://127.0.0.1:8080
    stet test --scripts # needs Chromium
    stet prove
    stet release        # writes site/dist, to serve at the top of any static site

## The rules that it keeps

- Contamination passes only forward in time, and only through recorded contact.
- Changing one glove clears neither the other glove nor any tool.
- Each missed cleaning is counted once, however many later touches it affects.
- Moving a step never changes another step's time, and times never run backward.
- No report is lost unless the trainer says yes to deleting that very report.
- The page never says that there are no reports, or that one was deleted, when it couldn't read them.
- A saved report opens with the same counts, misses and products as before.
- A unit that contamination may have reached is always held, and no step after its end can hold or
  release it.
- "Next unit" gives the same counts, misses and products as replacing its products one by one.
- No correction, Undo or Redo puts a serial on another unit, except by joining two.
- When a unit is split, its serial stays with the part that was chosen, through any Undo and Redo.
- A record with a step put in has the same findings as one that was tapped in that order.
- Putting a step in changes no other step's time or order, nor the observation's start or length.
- Keys that are pressed in a field never record a step, and keys that are pressed outside one never
  edit its text.

The brief leaves these open, and the owner has settled them:

- **A source,** such as the face or the cart, is always dirty. Its rule says whether a cleaning will
  do, or the glove has to be changed. It doesn't pass on what another source left on it. The site's
  rule says what's enough after it, and a site that wants more sets it to "Change gloves after".
- **Any other contact goes both ways,** and a thing stays contaminated until it's wiped or replaced.
  Nothing wears off with time, and there's no rule such as "change every 30 minutes".
- **A cleaning is missed** at the touch that first takes some contamination to a product or a tool.
  All that follows belongs to that miss, even after a fresh glove picks it up again. A shared
  surface passes contamination on, but touching one isn't a miss.
- **Each cleaning after a dirty shared surface counts,** until that contamination causes a miss.
  Later trips to the surface earn neither credit nor blame.
- **Each glove counts by itself.** Several sources on one glove make one miss, since one cleaning or
  change would have done. Going back to a source after a miss calls for another cleaning. Two gloves
  that are both due need two cleanings, even for the same contamination, so they can make two misses.
  "Counted once" means once for each glove. Each of those misses lists all that the contamination
  reached from then on.
- **A cleaning is in time** if it removes all that the glove could still have caused a miss with.
  Needed is in time plus missed. One that's still due when the record ends is shown, but not counted.
  If the glove still needs a change for an earlier miss, the cleaning keeps its credit, and reads
  "In time, but it still needs a change".
- **A step that's moved earlier takes the time of the step that it passes.** A step that's left at the
  end keeps the time of its tap. So one that's added to a report the next day, and isn't moved, makes
  the observation a day long.
- **A step's time is from the first step,** and is written as "+11:06". An observation's length and
  the CSV's seconds have no plus sign.
- **A report opens at its top,** with the replay and the timeline on the first miss, if there is one.
  A miss's chains that have the "missed" mark come first, and any others are under "How else it
  spread".
- **Reports live only in this browser.** There's no backup for now: the browser may clear them, and a
  CSV can't be loaded back. A browser that's killed can also lose the last minute of edits to the
  site's rules.
- **If the browser's storage won't open,** the pad, Reports and a report's address say "Your saved
  reports can't be read just now. Try reloading." The pad still takes steps, but they may not be saved.
- **An observation keeps the rules that it began with,** until the trainer asks for the new ones on
  the pad, which Undo can take back. Reopening one finishes whichever was on the pad.
- **Each thing has its own name,** of at most 24 characters as a browser counts them. It has to
  show, and can't be a glove's. Case, extra spaces and invisible characters don't make two names
  different. The form refuses any other name, and a rules file that has one isn't loaded. Rules and
  reports that were saved with such a name before it was checked still open as they were, and the
  form asks for a better name when that thing is next edited.
- **A name is shown in full** on the bench and in the timeline. It wraps, within a word if it must,
  and the pictures shrink to leave it room. On a screen that's too small for all the names even then,
  the bench scrolls. Only a saved name that's over the limit is cut short.

### Units

- **Each product is "Part of each unit" or "Stays on the bench".** Unless a site says otherwise, only
  those in Device's and Pouch's places are part of each unit, in older rules, files and reports too.
- **An observation begins on unit 1, and only "Next unit" begins another.** That one step replaces
  the products that are part of each unit, by the observation's own rules, and clears nothing else.
  It can be undone, removed or moved, but never past another like it. Units are numbered in order.
- **A unit that returns to the bench is taken for a new one.** It starts clean, and its earlier row
  keeps its status. Units whose serials match, as names do, are each marked "Repeated serial", but
  judged separately.
- **A unit is "Hold" exactly when, during it, a glove touched any product while either had
  contamination on it.** That includes a tray that stays on the bench, and replacing the product
  doesn't release the unit. Its misses are all those whose contamination was in such a touch, at or
  after that miss. Any other unit is "Not reached", or "No product touched" if none was. Those last
  are listed, but left out of the totals.
- **A serial is only ever typed,** and typing isn't a step for Undo. Removing a "Next unit" joins two
  units under the earlier serial, or the later if the earlier is blank, and Undo restores both.
- **A report speaks of units only if it has a "Next unit" step or a serial.** A lot is shown in its
  heading either way, and Reports can be searched by it.
- **Undoing a "Next unit" isn't a join.** That unit's serial goes with it, and comes back with Redo.
- **A serial that's edited after a join stays edited when the join is undone,** on the unit whose
  serial it replaced, or the earlier if both were blank. Redo joins them by their serials as they are
  then. A serial with nothing that shows is blank.
- **The lot is typed on the pad,** or above a report's table of units.
- **In both CSVs, an assembler, station, lot or serial has a `'` before it** if a spreadsheet would run
  it or change it as a number, such as 007 or 3-1. So does one that's just an English month and a
  number, in either order and any case, such as JAN27 or 12 March. The month has to be in full or three
  letters, with one space, hyphen or slash between, or nothing. Other words that a spreadsheet may take
  for a date, such as SEPT27, 12-Mar-27 or a month in another language, get no `'`.
- **On a phone, the pad hides the title bar,** so that "Next unit" takes no room from the bench.
- **The timeline has an arrow on each side where there's more.** The words "Scroll for more" are
  beside it in browsers that have CSS's scroll-state queries, as Chromium does.

### Keys and fields

- **"Next unit" or N at the record's end puts the cursor in Serial exactly if the unit that it ends
  has a serial.** So the first serial, and any after a unit that has none, needs a tap on the field.
  Without that tap, what's typed or scanned is taken as the pad's keys, and Enter presses whichever
  button was last tapped.
- **While the cursor is in Serial,** the pad says "Type or scan the serial, then press Enter." Straight
  after "Next unit", and until something is typed, Ctrl+Z there takes back that step. A key that's
  still held down when the cursor gets there types nothing.
- **Enter in any of the pad's fields** keeps the text, records nothing and gives the keys back.
- **A held Undo or Redo key counts as one press,** on every screen. Outside a field it changes no text.
  In a field, a press is the browser's own undo of the latest typing, but only if that was in the same
  field.

### Putting a step in

- **After "Add a step before this", whatever is recorded next goes just before that step,** and takes
  its time. "Clean both" and "Change both" put both their steps there, and one Undo takes them back.
  After that, steps go at the end again.
- **While it waits, the pad says "Adding before",** and the log marks the place. Choosing a hand or
  "Wipe or replace" doesn't end the wait, and nor does a refused tap. Cancel, Escape, Undo, Redo, any
  other change to the steps, or leaving the pad ends it and adds nothing.
- **A "Next unit" that's put in splits a unit.** If that has a serial, the pad asks "Which unit is
  SN-2?", and offers the two parts by their new numbers. The other part's serial is blank, and each
  later unit keeps its own under its new number. Cancel or Escape adds nothing, and the pad keeps
  waiting. The question opens on Cancel, so that a stray Enter doesn't answer it.
- **One Undo gives back the one unit,** with the chosen part's serial as it then reads. The other
  part's comes back with Redo, which doesn't ask again. Where nothing was asked, the earlier part
  counts as chosen, even for a serial that's typed between the Undo and the Redo.
- **What changes no step doesn't end the wait:** typing, swapping sides or taking the new rules. Another
  tab ends it only by changing the steps, or which observation is on the pad. Escape in a menu or a
  dialog only closes that. The keys for Undo and Redo end it even with nothing to take back or redo.
- **While it waits, the bench, the gloves and the unit still show the end of the record.** The notice
  takes its room from the bench, so the buttons below stay where they are.
- **A unit is headed "Unit 3" wherever the report shows units as cards.** In the table, and on paper,
  it's still "3" under the heading "Unit".

## Limits

- **Undo goes back 100 changes.** An earlier step can still be removed from its menu.
- **A long timeline prints in one strip,** so its marks can run together.
- **The pad doesn't fit a phone on its side.**
- **Erasing a report's only serial can hide its units until it's reopened** on the pad, and given one.
- **New rules rescore a reopened report without asking,** at a tap on "Use the new rules for it". Once
  it's finished again, Undo can't take that back.
- **A blank Braille character (U+2800) passes as a name,** though it doesn't show.

## What's proved

These hold for every record and every set of site rules. site/src/rules/meaning.stet defines their
terms: which touches count, which glove they dirty, how contamination moves, what clears it, what
holds a unit, and what's due, missed or in time. It calls no code but the lookup of a thing's rule,
so a slip in the code can't change it. Read it to see just what's promised.

**Where contamination goes** (trails.stet)

- The page finds it on a place exactly when the definition does, in which it moves only by a
  recorded contact (`follow`).
- It's nowhere before its source is touched, and nothing that's recorded later alters where it was
  (`passes_only_forward`).
- A change clears that glove, and leaves the other glove and every thing as they were
  (`a_change_clears_one_glove`).

**The score** (misses.stet and findings.stet)

- A glove "needs changing" exactly when something on it came from a source that calls for a change,
  and "needs cleaning" when it has anything else (`load`). What it's due is chosen in the same way,
  from what hasn't been counted yet (`due`), and a miss names what was due
  (`a_miss_names_what_was_due`).
- The misses are exactly the touches of a product or a tool by a glove that was due (`find_misses`).
  No touch of a source is behind two misses of one glove. It's behind one of each only if both gloves
  were due for it before the first of those (`each_is_counted_once`).
- Contamination is never on a product or a tool without a miss that answers for it
  (`nothing_goes_unreported`), and no clean glove is blamed (`nobody_is_wrongly_blamed`).
- The counts of cleanings in time and missed are exact (`tally`). The percentage is rounded down, and
  is never 100 if anything was missed (`percent_in_time`).
- Each step gets the one verdict that it deserves (`verdict`). The finding on a cleaning or a change
  ends in "needs a change" exactly when it leaves something on the glove
  (`an_unfit_glove_is_never_passed`, in wording.stet).

**The report** (findings.stet, jobs.stet, chains.stet and lanes.stet)

- The products that it names are exactly those that had contamination on them at any time, even if
  they were then replaced. So it finds none only if no recorded touch brought any
  (`products_reached`). Each is listed under a miss (`every_product_has_its_miss`).
- "Before work goes on" has exactly the gloves and other things that are dirty at the end, with what
  each glove needs, and the products that were reached (`jobs_left`).
- For each miss, the sources, the products and tools reached, the count of later touches and the
  last cleaning that was in vain are exact (`sources`, `reached`, `touches_affected` and
  `cleaning_in_vain`).
- Each of a miss's chains begins at a touch of a source that's behind that miss, and ends on a
  product or a tool. Each link is a later recorded contact, from a place that still had that
  contamination. Between them the chains show every source, every product and tool reached, and the
  missed touch itself (`explain`). They're split into just those that have that touch, of which there's
  at least one, and the others (`split_by_missed_touch`).
- A timeline lane's spans give just what was on that place after each step (`spans`).

**Units** (units.stet, unit_harms.stet and replacing.stet)

- Each unit's start, status, misses and the touch that first held it are exact (`all_units`). So are
  the units to hold, their total, and each miss's units (`holds` and `held_for`). Writing them as
  "7 to 20" neither drops nor adds one (`runs`). The pad's "Hold" comes from the same `status`.
- If contamination is ever on a product that's part of a unit, that unit is held
  (`a_reached_unit_is_held`). No step after the "Next unit" that ended a unit changes its status or
  the touch that held it (`an_ended_unit_is_settled`). A step that's put in before that one can.
- A unit is held exactly when the report lists a miss against it, and the product that held it is named
  (`every_hold_is_explained` and `a_unit_with_a_miss_is_held`). That miss may have happened during an
  earlier unit, and a miss that reaches only a tool holds none.
- "Next unit" clears the products that are part of each unit, and nothing else (`Act.clears`). Writing
  any one of those steps out as replacements, in any order, gives the same counts, the same missed
  touches and the same products (`a_new_unit_scores_as_replacing_does`).

**What must never happen** (harms.stet). These don't use the definitions, so they check those too.

- A glove that goes from a source to a product without what the site asks for always gets that
  product named, a miss counted and the unit held. So does one that goes by way of an unwiped tool or
  surface, whichever gloves are changed or units begun while the contamination waits there.
- If a glove isn't cleaned or changed as its source asks, its next touch of a product or a tool is a
  miss of its own, whatever the other glove does.
- A cleaning that's due stays due until that glove is cleaned or changed in time, or has a miss.
- A product is never named beside a perfect score.
- Someone whose very next step after touching a source is always the cleaning or change that it asks
  for has no miss and no product named.
- Cleaning or changing a glove twice in a row earns nothing the second time.

**What's kept** (observation.stet, serials.stet, site_rules.stet, saved.stet and app.stet)

- A record's times never run backward. A new step goes at the end, unless it's put in. A correction
  swaps one step's hand, moves it up by one or removes it, and changes nothing else. A step that's
  moved takes the time of the one that it passes, and every other step keeps its own. No "Next unit"
  passes another.
- Steps that are put in go just before the step that's given, at its time. Every other step keeps its
  time and order, and the record keeps its start and length (`Record.put_in`). Its findings are those
  of a record that was tapped in that order (`putting_in_is_as_tapping`).
- A record has one serial for each unit, and a new unit's is blank. Putting a step in or correcting one
  leaves each serial on its unit, with two exceptions. Two units that are joined keep only one serial.
  A unit that's split has its serial on the part that was chosen, and a blank one on the other.
- Undo and Redo leave each serial on its unit, once they know which units the change joined or put in
  (`undo_to` and `redo_to`). For a split, they pass the serial between the whole unit and the part that
  was chosen (`a_serial_stays_with_its_part`). Keeping track of the changes, in edits.stet, is only
  tested.
- A serial is marked as repeated exactly when it isn't blank and another unit's matches (`repeats`).
- The form refuses a name exactly when it's too long, is blank, or is another thing's or a glove's
  (`SiteRules.set`). A rules file with such a name is never taken on (`saved.replace_rules`). Under rules
  that have none, no thing shares a name with another or with a glove (`places_are_told_apart`).
- The page deletes a report only after a yes to deleting that very report (`archive.remove`). It
  replaces all of a site's rules only after a yes to some question (`saved.replace_rules`). Both
  claims rely on Stet's experimental model of a page.

### Where the proofs stop

- They cover the answers that the rules work out. That the screen, the printout and the CSV show those
  answers, for the right observation, is only tested. The one wording that's proved is "needs a change".
- They take a site's rules and the trainer's taps as given. Contamination on a tool reaches a product
  only if she taps a touch that takes it there.
- Of "No report is lost", only the asking before a delete is proved. That the question names the
  report, and that no report is overwritten or emptied, is only tested. No claim covers the browser's
  storage, or code that reaches it other than through archive.stet.
- Which names and serials count as the same, or as blank, is only tested, since the claims share
  `name_key` with the code. So is which serial comes back when a join is undone (`gives_way`).
- Working out the findings never goes out of range or divides by zero, if the page asks about a step or
  a miss that exists. That it does, and that Undo and Redo never crash, is only tested. Nothing bounds
  the time taken, or the length of a chain.

## What's checked as it runs

- Whatever is read from storage or a file has a thing for every spot, no blank name, a serial for each
  unit, and times that don't run backward. The page says so if saved rules or a report can't be read.
- The starting rules' names are checked each time that those rules are made.

## What's only tested

- The report's wording. Page tests open reports of generated records, and compare the figures, the
  sentences on product and on units, the table of units, each miss's story and the jobs with a plain
  model (plain_model.tests). They read each drawn chain back too.
- That a report that was saved earlier opens with the same counts, misses and products
  (older_reports.tests).
- That a unit's list of misses is settled once it has ended, and that each miss has the same sources
  and reach whether its products were replaced by "Next unit" or one by one.
- That serials stay on their units through any run of additions, corrections, typing, Undo and Redo.
  Generated runs are compared with a model that follows each device (edits.tests).
- That the pad puts a step before the one that was chosen, and what ends its wait (putting_in.tests).
  That it asks before splitting a unit that has a serial, and acts on the answer (splitting.tests).
- Whether a key goes to a field or to the pad. Generated runs of keys and taps are compared with a
  model of the steps, the fields and the cursor (typing.tests). That no Undo or Redo key changes a
  field that the cursor isn't in (undo_keys.tests). That keys sent as fast as a scanner's all reach
  Serial (test/scanner.mjs). No real scanner or on-screen keyboard has been tried.
- The order in which sources and things are named, and that none is named twice. That a chain takes
  the earliest way to a thing, and that none is only the start of another. Which lanes a timeline has.
- All else that's drawn, and the taps, keys, undo, saving and files. That an observation keeps its
  rules. Page tests also try two tabs, a phone's screen, random taps and a record of 1,000 steps. At
  that size, with 86 misses, a tap took about 0.1 s and the report about 3 s in headless Chromium.
  At 3,000 steps a tap took over a second. With 200 units in 600 steps, a tap took under 0.1 s, and a
  letter of a serial in the report about 0.15 s.
- What the page says while the browser's storage refuses, and that a saved example isn't overwritten
  then. A page test can't make it refuse, so a script drives the built page (test/refused_storage.mjs).
- Which cells of a CSV get a `'` (spreadsheet.tests). No test opens one in a spreadsheet.
- That a report of 200 units prints whole. The test applies the print styles, but makes no sheets.
- That names are whole and don't overlap. Page tests give every thing the longest name, on screens
  from 360 by 740 to 1180 by 820, in the fonts that Chromium has.

## The code

site/src/rules has the rules, with no page in them, and the steps of their proofs are in its proofs
folder. archive.stet, saved.stet and pad.stet hold the state, and site/src/views draws it. The drawings
are in site/public/things.

It uses Stet's look, icons, data table, undo, dialogs, menus, toasts, tooltips, shortcuts and file
button. These parts were left out:

- **sortable,** because a finger that rests on the log shouldn't reorder evidence. A step's menu
  moves it, or adds one before it.
- **tree_view,** because a chain is read from end to end and printed, and never folded.
- **zoomable** and **panes,** because the bench has to stay put under a quick finger.
- **tabs,** because the screens are links, so that Back works.
- **combobox,** because the only list to pick from is short enough for a plain select.

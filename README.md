# Glove Touch Observer

An observation pad for a trainer in a medical device cleanroom. She records what an assembler
touches, and the page works out which glove cleanings were needed and which were missed, with the
chain of touches behind each miss. It has no server, and keeps everything in the browser.

It's written in Stet, whose pages are experimental. It has only been tried in Chromium. It's a
coaching aid that follows *possible* contamination, and isn't a validated quality record.

## Using it

1. **Site rules.** Tap each thing on the bench to name it and give it a rule. The starting rules are
   only an example. Save yours to a file to put them on another tablet.
2. **Observe.** Tap Left or Right, and then the thing touched. The hand stays chosen until you tap
   the other. Tap Clean or Change when that happens, and Wipe or replace when a tool is wiped or the
   next product begins. For work done through a tool, tap the tool and then the product. Undo takes
   back a tap, each step's menu corrects it, and `?` lists the keys.
3. **Reports.** Finishing gives a report with each miss and its chains, a replay, a timeline and room
   for notes. It can be printed, and its steps downloaded as CSV. The empty pad offers an example.

To run it, with Node 22.15 or later:

    stet run --watch    # serves it at http://127.0.0.1:8080
    stet test
    stet release        # writes site/dist, to serve at the top of any static site

## The rules that it keeps

- Contamination passes only forward in time, and only through recorded contact.
- Changing one glove clears neither the other glove nor any tool.
- Each missed cleaning is counted once, however many later touches it affects.

The brief leaves these open, so they were decided here:

- **A source,** such as the face or the cart, is always dirty. Its rule says whether a cleaning will
  do, or the glove has to be changed. It doesn't pass on what another source left on it.
- **Any other contact goes both ways,** and a thing stays contaminated until it's wiped or replaced.
  Nothing wears off with time, and there's no rule such as "change every 30 minutes".
- **A cleaning is missed** at the touch that first takes some contamination to a product or a tool.
  All that follows belongs to that miss, even after a fresh glove picks it up again. A shared
  surface passes contamination on, but touching one isn't a miss.
- **Each glove counts by itself.** Several sources on one glove make one miss, since one cleaning or
  change would have done. Going back to a source after a miss calls for another cleaning.
- **A cleaning is in time** if it removes all that the glove could still have caused a miss with.
  Needed is in time plus missed. One that's still due when the record ends is shown, but not counted.
- **An observation keeps the rules that it began with,** until the trainer asks for the new ones on
  the pad. Reopening one finishes whichever was on the pad.

## What's proved

These hold for every record and every set of site rules. All but the last claim are in site/src/rules.

- The page finds contamination on a place exactly when a plain step-by-step definition does, in
  which it moves only by a recorded contact (`is_on` and `follow` in trails.stet).
- It's nowhere before its source is touched, and nothing that's recorded later alters where it was
  (`passes_only_forward`).
- A change clears that glove, and leaves the other glove and every thing as they were
  (`a_change_clears_one_glove`).
- No touch of a source is behind two misses, and every miss has one behind it
  (`each_is_counted_once`). The tally's count of misses is the number of those misses.
- Contamination is never on something that only clean gloves may touch without a miss that answers
  for it (`nothing_goes_unreported`). Every miss is a contaminated glove touching such a thing
  (`nobody_is_wrongly_blamed`).
- A traced chain begins at a touch of its source, and each link is a later recorded contact, made
  before the place that it came from was cleared (`every_link_was_recorded`).
- A record's times never run backward, and `saved.delete` is called only after a yes to a question.
  The second relies on Stet's experimental model of a page.

## What's only tested

- Whether a glove needs a cleaning or a change, and the count of cleanings done in time. These are
  compared with a plain model on generated records and rules.
- Which touches count as touching a source, and which things need a clean glove. The proofs take
  those from `Act.exposure` and the table in site_rules.stet, so a slip there would get past them.
- Each step's verdict, which chains a report shows, the touches that a miss affected, and the timeline.
- All that's drawn, and the taps, keys, corrections, saving and files. Page tests read the figures
  back, and also try two tabs, a phone's screen, random taps and a record of 1,000 steps. At that
  size, with 84 misses, a tap took about 0.1 s and the report about 3 s in headless Chromium.

## The code

site/src/rules has the rules, with no page in them. saved.stet and pad.stet hold the state, and
site/src/views draws it. The drawings are in site/public/things.

It uses Stet's look, icons, data table, undo, dialogs, menus, toasts, tooltips, shortcuts and file
button. These parts were left out:

- **sortable,** because a finger that rests on the log shouldn't reorder evidence. A step's menu
  moves it.
- **tree_view,** because a chain is read from end to end and printed, and never folded.
- **zoomable** and **panes,** because the bench has to stay put under a quick finger.
- **tabs,** because the screens are links, so that Back works.
- **combobox,** because the only list to pick from is short enough for a plain select.

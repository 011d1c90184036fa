# Coral Tag Matcher

Reconciles last year's tagged coral colonies with today's dive notes, and turns whatever is left into a search route for the last dive. It runs in the browser, with no server, and saves your work there. It's written in Stet, whose pages are experimental, and has been tried only in Chromium.

    stet run --watch    # serves it at http://127.0.0.1:8080, with Node 22.15 or later
    stet prove
    stet test           # needs Chromium
    stet release        # writes the site to site/dist

## Using it

It opens on an invented transect that has a tie, a misread digit, a buried tag, a broken colony, one that has rolled away, a stranger and a smudge.

1. **Lists.** Paste the register and the slate. A line is a tag, a distance in meters, a width in centimeters and any note, as in `4?2 3.5 27 pale edge`. Each `?` in a tag is a hidden digit, and a width of `?` wasn't measured. Spaces, tabs, commas or semicolons can separate the cells. A number may have its own unit of mm, cm or m, in the same cell. Any other word after the width starts the note.
2. **The sonar** joins clear matches with solid lines, and candidates with dotted ones. Pick any coral, by pointer or arrow keys, to see its reasoning. If the tape was laid from the wrong end, switch on *Reverse today's tape*. Unless you give its length, that's worked out from two or more whole tags that agree. A tag counts once, however often or in whatever spelling it's written, and not at all if its rows in one list differ in distance. Without two that agree, the length is a blind guess, of the farthest row rounded up to 5 m. Then nothing joins by itself, a message by the switch asks for the length, and the route warns that its marks may be far out. Your own pairs stay, and candidates are offered by the guess, so the right one may be missing. If the tape started off its mark, sagged or went around a boulder, switch on *Line up by the tags*. Zoom out to see the whole tape, which leaves off the labels that then have no room.
3. **Matches.** Pair or rule out each doubtful sighting's candidates. You can also pair any two free rows by hand, and undo any match.
4. **Search route.** Copy or print the stops, which go by the marks on today's tape. On the sonar, close stops share a label, such as 2–4. Add what you find to the slate.
5. **Every row** accounts for each pasted line, and downloads as CSV.

## How it matches

A pair scores up to 50 points for legible digits, 30 for position and 20 for size. It joins by itself only if:

- at most one digit is hidden, and the rest agree;
- it's within 0.5 m of last year's place;
- it has grown by at most 35%, shrunk by at most 20%, or changed by at most 3 cm, unless its size wasn't measured;
- the tape isn't reversed, or it's lined up, or you or the tags have given its length; and
- it's 10 points ahead of every rival for either row, and no rival has the whole tag. If a rival has no wrong digit and no more hidden ones, place and size alone have to give that lead, since zeros earn points only where they're written. If a rival's size wasn't measured, points for size don't count toward the lead.

A whole tag is offered at any distance, a partial one within 2 m, and one with a single wrong digit if its place and size both fit. These tolerances are a judgment, and haven't been tried on field data.

Where the brief was silent:

- Settling one doubt never settles another. The last candidate left still waits for you.
- A colony stays on the route, marked "Maybe seen", until it's paired. Both a clear match and one of yours count as a confirmed neighbor.
- Decisions outlast both switches, edits to other rows, and changes to a row's note or spacing. Changing its tag, distance or width sets them aside, until a row with those three appears again. So does rewording two rows at once that have the same three.
- A row keeps its decisions when you copy it and edit the copy. *Copying a row*, below, has the details.
- If you erase a whole list and paste it again, or delete one of two identical lines that are side by side, twins take their decisions in order from the top.
- If saved work can't be read, the page says so and opens the example. The message stays, and what's saved is left alone, until you change something.
- If saved work gives a row two partners, or a pair two verdicts, each of those pairs waits for you again, and no clear match takes a row from one that you had paired. Both lists and your other decisions are kept, and the page says so until your next change. That goes for another tab's work too. A pair that you made by hand may not be offered, and damage that still reads as sound work can't be noticed.
- Undo takes back a paste, a run of typing or a run of erasing as one step. It keeps 200 steps, until the page is reloaded or another tab makes a change.
- In a list, Ctrl+Z does what Undo does, even if that step was in the other list or was a decision. Ctrl+Shift+Z and Ctrl+Y do what Redo does. The browser's own Undo and Redo, from its menu, do nothing to a list.
- The zeros at the start of any number in a tag may be dropped or hidden, so `42` fits both `042` and `?42`, and `A-12` both `A-012` and `A-?12`. Other zeros count, so `A-102` isn't `A-12`, and `A-0` isn't `A`.
- If both tags have a dash or underscore between two digits, they're compared part by part. Two that only agree without their dashes, as `11-2` and `1-12` do, have one wrong digit. Any other dash is ignored, so `234` is `2-34` and `A56` is `A-56`. Here `?` counts as a digit, and a letter doesn't.
- In working out a tape's length, `1-12` and `11-2` count as one tag if either list also has `112`, which agrees with both.
- `3-7` may or may not be `307`, so that pair is offered within 2 m and counts as a rival, but never joins by itself.
- A heading with no numbers shows as an unreadable row, and a blank line isn't a row. A line with a word processor's soft break in it is one unreadable row. An unreadable row can't be on the route, which says so.
- If a row starts with a tag, a distance and a width that have only spaces between them, the rest is its note, as in `411 5.1 30 photos 12, 13, 14`. A comma or semicolon may come right after the width, but the comma of `30,5` is a decimal mark. The next rule comes first, and a lone `M` before a note, as in `30 M cavernosa`, makes the row unreadable until the width has its unit.
- A row whose tag may have a space in it is unreadable. That's any line with two or more tabs whose first cell is two words. It's also a row of spaces whose second cell is only digits and whose fourth is a number, with or without a unit, as in `4 12 3.4 25` or `411 5 30 2 pieces`, and one where a distance and a width follow such digits in columns, as in `4 1 2 | 3 | 25`. Close up the tag, or write the distance as `5.0` or `5m`. If an earlier version of the page saved a decision about such a row, make it again once the row is mended.
- In a row of commas, a distance or width with a decimal comma is unreadable if it's in quotes, as in `411,"5,1",?`, or if it follows a comma and a space in a row with three or more commas, as in `412, 3,4, ?`. Write it with a point, or put a space after a comma that only separates cells.
- Some bad rows can't be told from good ones. `412, 3,4` is read as 3 m and 4 cm, and the title `Transect 3 2026` as a colony. A `?` after two numbers is a note, so a split tag in `4 12 3.4 ?` gives a width of 3.4 cm, and a decimal comma in `412,3,4,?` one of 4 cm.
- Neighbors go by last year's positions, and one that has moved is named as "where 358 was".
- A colony that lies beyond the zero of a reversed or lined-up tape has a negative mark.

## Copying a row

The page goes by a list's text. If you paste a copy of a row, or of several, right above or below the original, it can't tell which is which. So the one that you leave unchanged keeps your earlier decisions, even after a reload. A copy that you paste anywhere else doesn't take them, and a decision that you make while both lines are there follows its own line. You can type the line break before or after the paste.

Its limits:

- While the lines are identical, the earlier decisions may show on either. If you change both, the one that you changed last keeps them.
- An earlier decision stays on the line where it shows if a later one is in its way, as when you've given the other line a partner too.
- Two identical lines that you join and split again, or that you cut one of and paste back, count as a row and its copy.
- If you paste a copy into another line and split it off afterward, the page can take the wrong line for the copy. That happens if the line is indented, or the list has had other identical lines. Press Enter first to be safe.

## A width that wasn't measured

In either list, a width that's only question marks means "not measured", as in `411 5.1 ? under a ledge`. Such a row can be paired, or be an anchor, a neighbor or a stop. A width such as `2?`, an empty or absent width, and a `?` in a distance are unreadable.

If either row of a pair lacks a width, the pair gets no points for size, and its size never counts as odd. The page says "width unknown" wherever it would say how wide the coral is, and the sonar draws a square with a question mark in place of a circle. Filling in a width is a change of width.

Where the ticket was silent:

- **A missing width never settles a tie.** With `411 5 30` and `412 5.4 ?` in the register, `41? 5.2 30` scores 80 and 60. It waits, since 412 is only behind for not having been measured, and both candidates say so.
- Changing `?` to `??` isn't a change of width. A comma may follow it, as in `411 5.1 ?, pale`, but it takes no unit.
- The rules against misreading a row treat `?` like any other width. So `411 5 ? 2 pieces` needs its distance written as `5.0` or `5m`, and `T1 12, 3, ?` has a split tag.

## Lining up by the tags

The switch starts off, also in older saved work, and is saved and undone like the reverse switch. It changes no row as written, and switching it off restores every pair, candidate and mark.

The anchors come from the two lists, and your decisions play no part:

1. Take each colony and sighting whose tags agree in full, where neither agrees in full with a second row of the other list. Their drift is the sighting's place, after any reversing, minus the colony's.
2. In order of the colony's place and then of drift, keep those whose drift is within 0.5 m of the one just before or just after.
3. The first one kept is an anchor, and so is each later one that's at least 1 m beyond the last anchor in both its places.

With fewer than three, everything works as if the switch were off, and a message says why. Otherwise each anchor's sighting lands on its colony, a sighting between two anchors lands in proportion, and outside them the nearest one's drift applies, all to the nearest millimeter. Matching goes by these places, and the sonar draws them, with a diamond on each anchor. A reversed tape then needs no length, and giving one changes nothing.

The route converts the other way, and shows its marks to 0.1 m. Its heading gives the distance between the first and last, as they're shown. A stop outside the anchors says that its mark is less sure. Lining up never swaps two sightings or two stops.

If another setting of the two switches gives at least two more clear matches, the page suggests the best, with the fewest flips on a tie.

Its limits:

- **Two neighbors that moved together can't be told from a shifted tape.** They can become anchors, join as clear matches, and pull the places and marks near them along.
- **A `?` in a tag keeps it from being an anchor,** even if you pair it yourself.

Where the ticket was silent:

- A stop that's level with the first or last anchor isn't outside them. A mark that's halfway between two tenths is rounded away from zero.
- Two sightings may land on the same millimeter. They keep their order along today's tape.
- An anchor stays one if you undo its match or rule it out, or if its size is odd.
- The advice counts clear matches as if you had decided nothing. If either switch alone does as well, it suggests the one for lining up.
- A reversed tape whose length is a blind guess has no clear matches. If no other setting is worth suggesting, the page still says what reversing would give once you confirm the length. It doesn't then advise turning back.

## Its rules, and how they're checked

The rules are in site/src/rules. Their claims are on the functions that the page calls: `loading.open`, `reconcile`, `Survey.decide`, `undo_match`, `ranked`, `queue`, `plan`, `entries` and what they call. REVIEWS.md says which known bugs are open.

All the proofs share these gaps:

- **They start from the rows as they were read.** Splitting a line into cells, reading its tag and numbers, and deciding that it's unreadable are only tested. A misread row is matched as it was misread, and an unreadable one is nobody's rival.
- **They take the scores and tolerances as given.** The points, the 10-point lead and the limits on place and size are only tested.
- **They stop short of the screen.** All that the page words, draws, copies, prints, exports, saves and does at a click is only tested.

| Rule | Proved | Only tested |
|-|-|-|
| Each colony pairs with at most one sighting | No row is ever in two pairs, and an unreadable row is in none. | |
| Equally good candidates wait | A pair joins by itself only if it's within the tolerances and outscores every rival for either row. If a rival's tag fits as well, the pair also has to be nearer in place or size. | That a tie waits however its tags' zeros are written. |
| Clear matches join, and the rest are offered | A clear match joins, unless a decision of yours is in its way or the tape's length is a blind guess. Any two free rows that fit well enough to be a candidate are offered, best first, until you rule them out. A row counts as waiting just when it has such a candidate. | |
| Tags that differ never join by themselves | Two tags that can't be the same, by the rules for zeros and parts, have a digit counted as wrong, unless one is wholly overgrown. Such a pair never joins by itself. Tags that agree in full differ only in zeros and dashes. | How many digits count as hidden or wrong, except in plain numbers of the same length. |
| Tags that could be the same fit | No digit counts as wrong if the legible ones agree, counting from the right with dropped leading zeros put back. This leaves out two tags that both have parts, like `1-12`. | That two tags with parts fit, even identical ones. That a zero may be dropped inside a tag, as in `A-012`. |
| A missing width says nothing | A pair that lacks a width gets no points for size, but meets the tolerances as if its width hadn't changed. A rival joins by itself only if it's far enough ahead on digits and position alone. | That such a row can be an anchor. |
| No width is made up | A row's width is whatever was read from its third cell, and is unknown only if that cell is question marks, apart from commas. Each pair and stop uses its own rows' widths. | That what was read is what you wrote, and that `?` is accepted. |
| Every row stays visible | Each line that isn't blank becomes a row, in order and exactly as written. The list behind *Every row* and the CSV file has each row once, with its line number and status. Paired rows name each other, and an unpaired row names none. | Noticing a soft line break. Putting an apostrophe before anything that a spreadsheet would run as a formula. |
| A decision reaches only its own rows | When you make it, it names one row of each list, even among identical lines, and changes neither list. It replaces only your earlier verdict on that pair, or your earlier partner for either row. What you confirm is paired.† | That it stays with its rows as you edit a list, or copy a row. |
| Undoing a match restores both rows as written | Undoing changes neither list. Both rows end up unpaired, and no other pair comes or goes.† | The Undo and Redo buttons and their keys, and that they only give lists that you once had. |
| The route is in swimming order, with neighbors | Each readable, unpaired colony has one stop, and there are no others. Its mark is last year's place, carried over to today's tape. The marks run in order from the end that you chose. Its neighbors are the nearest paired colonies on each side, by last year's places. | The distances to the neighbors, and the length in the heading. |
| One switch reverses today's track | Unless the tape is lined up, the switch measures each sighting from the other end, by the length that you gave, if any. Switched off, it moves none, and it never moves a colony. Matching goes by these places. | The length, if you gave none. |
| Nothing joins on a blind guess | On a reversed tape that isn't lined up, only your own pairs stand until you give a length or the page finds one from the tags. | That the length it finds is right, rests on two tags that agree, and isn't changed by repeating a line. |
| Lining up goes by the anchors | An anchor's two tags agree in full, and neither does with a second row of the other list. Anchors are at least 1 m apart on both tapes. With three or more, each one's sighting lands on its colony, and other places and marks go in proportion or by the nearest anchor, whatever the tape's length. With fewer, or with the switch off, lining up moves nothing. | That every tag which should be an anchor is one, and the rule on drift. Both are compared with a slow model. That switching off restores everything. |
| Lining up swaps nothing | Two sightings, or two stops, may land on the same place, but never cross. | The order of two sightings that land on the same place. |
| Settling one doubt never settles another | No decision changes an anchor, a place or a score. Every pair that isn't yours would join with no decisions at all. | |
| The advice is the best setting | Going by each setting's count of clear matches, the one suggested gains at least two. If any gains two, the best is suggested, unless that setting or the present one rests on a blind guess. | That every setting is tried and counted right. Ties, and the advice on a blind guess. |
| Damaged saved work is noticed | Opening work that can be read changes neither list, nor the tape. Decisions that contradict each other are reopened, the others are kept, and nothing is confirmed or ruled out for you. Sound work opens unchanged. | Noticing work that can't be read, and leaving it alone. That no clear match takes a freed row, and that the others stay. |
| Nothing crashes | Reading, matching, undoing, the route, the list of rows and the sonar's layout can't crash. Nor can an index or a sum in the views' own code. | Stet's parts, such as the table, the dialog and the toasts. |

† These hold as long as your decisions don't contradict each other, as two partners for one row would. It's proved that opening saved work removes any contradiction, and that deciding, undoing and editing a list add none. Where an edit moves a decision from a copy to its original, that's checked on every call, and the move isn't made if it would add one. That the page changes decisions in no other way is only tested.

The proofs don't cover running out of memory or time, and those about the views rely on Stet's experimental model of a page.

The printed route is tested with the print styles, at the width of a sheet. The tests read back each stop and caution, and check that the controls are left out and nothing is cut off. Nothing checks its colors, its page breaks, that Print opens the browser's dialog, or that a coral's title appears on the sonar.

## Stet's parts

It uses the look, icons, tabs, dialog, toasts, shortcuts, data_table, code_view's field, undo and zoomable's buttons. It leaves out:

- **zoomable's frame,** which would enlarge the labels along with the tape, so that crowded ones would still overlap;
- **toasts for a pairing,** since they covered the next buttons. A line beside or below the tabs says it instead;
- **combobox,** since pairing by hand lists the nearest rows first, and a plain select needs no typing with wet hands;
- **uploads,** since the lists are pasted and nothing is sent;
- **tooltips,** since a coral's details are a click away, and an SVG title does for a glance; and
- **data_table for the route,** whose order mustn't be sorted or filtered.

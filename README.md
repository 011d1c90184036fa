# Coral Tag Matcher

This page is for a reef ecologist who has one dive left to account for last year's tagged corals. It pairs last year's register with today's slate, even where growth hides part of a tag, and turns the colonies that are left into a search route. It runs in the browser, with no server, and saves your work there.

## Running it

It's written in Stet. Its rules are in site/src/rules, and what it shows is in site/src/views.

    stet run --watch    # serves it at http://127.0.0.1:8080, with Node 22.15 or later
    stet prove
    stet test           # needs Chromium
    stet release        # writes the site to site/dist

## Doing the job

The page opens on an invented transect with some awkward cases. Press *Paste your own lists*, and paste this as the register:

    101 2.0 30 Porites
    211 9.6 30
    217 10.2 30
    305 15.5 15 under a ledge
    402 23.5 29

Then paste this as the slate:

    101 2.1 32
    21? 9.9 32
    4?2 23.6 31

The sonar joins 101 with 101, and 402 with `4?2`, by solid lines. `21?` fits 211 and 217 equally well, so it gets dotted lines and waits for you. Open *Matches* and press *Pair with 217*. Then open *Search route*, where *Copy* gives this:

    Search route, by the marks on today's tape
    1. At 9.6 m: 211, 30 cm wide
       7.6 m past 101 (seen at 2.1 m)
       0.6 m before 217 (seen as 21? at 9.9 m)
    2. At 15.5 m: 305, 15 cm wide, under a ledge
       5.3 m past 217 (seen as 21? at 9.9 m)
       8.0 m before 402 (seen as 4?2 at 23.6 m)

Copy or print the route, and add what you find to the slate. Pick any coral on the sonar, by pointer or arrow keys, to see its reasoning. *Every row* accounts for each pasted line, and downloads as CSV.

## The rules

### Reading a row

Each line that isn't blank is a row. It has a tag, a distance in meters, a width in centimeters and any note, separated by spaces, tabs, commas, semicolons or bars. A number may have a unit of mm, cm or m in its cell. In a row of spaces, all that follows the width is the note, and a comma or semicolon may set it off, though the comma of `30,5` is a decimal mark.

Each `?` in a tag is a hidden digit. A width that's only question marks, with no unit, wasn't measured. The page calls it "width unknown" and draws it as a square, but the row can still be paired, or be an anchor, a neighbor or a stop.

A row is unreadable, and the page says why, in these cases, where `?` counts like any other width:

- It has no numbers, as a heading does, or it has a word processor's soft line break.
- A cell is missing or makes no sense, as with a width of `0` or `2?`, or a `?` in a distance.
- Its tag has a space in it. The signs include two words before the first of two tabs, and a distance and a width that follow in columns, as in `4 1 2 | 3 | 25`.
- It's a row of spaces whose second cell is only digits and whose fourth is a number, with or without a unit, as in `4 12 3.4 25` or `411 5 ? 2 pieces`. Close up the tag, or write the distance as `5.0` or `5m`.
- It's a row of commas, and one of them could be a decimal mark. That shows by quotes, as in `411,"5,1",?`, by the spaces among three or more commas, as in `412, 3,4, ?`, or by a number after a whole distance and width, as in `412,3,4,25`. Write decimals with a point.
- A lone `M` could be meters or start the note, as in `30 M cavernosa`. Give the width its unit.

### Comparing tags

The zeros that start any number in a tag may be dropped or hidden, so `42` fits `042` and `?42`, and `A-12` fits `A-012`. Other zeros count, so `A-102` isn't `A-12`, and `A-0` isn't `A`.

If both tags have a dash or underscore between two digits or question marks, they're compared part by part, and `11-2` has one wrong digit against `1-12`. Any other dash is ignored, so `234` is `2-34` and `A56` is `A-56`. `3-7` may or may not be `307`, so that pair is offered like a partial tag, but never joins by itself.

### Matching

A pair scores up to 50 points for legible digits, 30 for position and 20 for size. A whole tag is offered at any distance, a partial one within 2 m, and one with a single wrong digit if its place and size both fit. A pair joins by itself only if all of these hold:

- At most one digit is hidden, and the rest agree.
- It's within 0.5 m of last year's place.
- It has grown by at most 35%, shrunk by at most 20%, or changed by at most 3 cm.
- It's 10 points ahead of every rival for either row, and no rival has the whole tag. If a rival has no wrong digit and no more hidden ones, place and size alone have to give that lead.

A pair that lacks a width gets no points for size, and its size never counts as odd. Size is no part of a lead over such a pair, so a missing width never settles a tie.

### Your decisions

You can pair or rule out any candidate, pair any two free rows by hand, and undo any match. Settling one doubt never settles another, so even the last candidate waits for you.

Decisions outlast both switches, edits to other rows, and changes to a row's note or spacing, or from `?` to `??`. Changing a row's tag, distance or width sets them aside until a row with those three appears again. So does rewording two rows at once that have the same three.

If you paste a copy of a row right beside it, the line that you leave unchanged keeps your earlier decisions, even after a reload. If you change both, the one that you changed last keeps them. A copy that you paste anywhere else doesn't take them, and a decision that you make while both lines are there follows its own line. You can type the line break before or after the paste.

### Reversing the tape

If today's tape was laid from the wrong end, switch on *Reverse today's tape*. Unless you give its length, that's worked out from two or more whole tags that agree. A tag counts once, however it's spelled, and not at all if its rows in one list differ in distance. `1-12` and `11-2` count as one tag if either list also has `112`.

Failing that, the length is a blind guess, which is the farthest row rounded up to 5 m. Then only your own pairs stand, the page asks for the length, and the route warns that its marks may be far out.

### Lining up by the tags

If the tape started off its mark, sagged or went around a boulder, switch on *Line up by the tags*. The page then finds anchors, and your decisions and the corals' sizes play no part in that:

1. It takes each colony and sighting whose tags agree in full with each other and with no other row of the other list. Their drift is the sighting's place, after any reversing, minus the colony's.
2. In order of the colony's place and then of drift, it keeps those whose drift is within 0.5 m of the one just before or after.
3. The first one kept is an anchor, and so is each later one that's at least 1 m beyond the last anchor on both tapes.

With fewer than three anchors, nothing moves and a message says why. Otherwise each anchor gets a diamond, and its sighting lands on its colony. A sighting between two anchors lands in proportion, and outside them the nearest one's drift applies, all to the nearest millimeter. Two that land together keep their order. Matching goes by these places, and a reversed tape's length no longer matters. Switching it off restores every pair, candidate and mark.

If another setting of the two switches gives at least two more clear matches, leaving your decisions aside, the page suggests the best. A tie goes to the fewest flips, and then to lining up. A blind guess gives no clear matches, but with nothing else to suggest, the page says what reversing would give once you confirm the length. It doesn't then advise turning back.

### The route

Every readable colony that isn't paired is a stop, in swimming order by the marks on today's tape. One that has a candidate is marked "Maybe seen", and one beyond the tape's zero has a negative mark. The heading gives the distance between the first and last marks, as they're shown. On the sonar, close stops share a label, such as 2–4.

A stop's neighbors are the nearest paired colonies on each side, by last year's places, whoever paired them. One that has moved is named as "where 358 was".

On a lined-up tape, marks are rounded to 0.1 m, with a half going away from zero. A stop beyond the first or last anchor says that its mark is less sure.

### Undo and saved work

Undo takes back a decision, a switch, a paste, a run of typing or a run of erasing as one step. It keeps 200 steps, until you reload or another tab makes a change. In a list, Ctrl+Z is that same Undo, and Ctrl+Shift+Z and Ctrl+Y are Redo. The browser's own Undo does nothing to a list.

Your lists, decisions, tape length and both switches are saved, and a switch is off until you set it. If saved work can't be read, the page says so and opens the example, and leaves what's saved alone until you change something. If it gives a row two partners, or a pair two verdicts, those pairs wait for you again, and no clear match takes a row that you had paired. The rest is kept, and the page says so until your next change. The same goes for another tab's work.

## Limits

The tolerances are a judgment, and haven't been tried on field data. Stet's pages are experimental, and this one has been tried only in Chromium.

These rows are misread with no warning:

| Row | How it's read |
|-|-|
| `411 6.1 250,mm` | It's 250 cm wide, with the note "mm". |
| `401 1 1.2 meters` | It's 1.2 cm wide, with the note "meters". |
| `402 2 1,200 mm` | It's 0.1 cm wide. |
| `403 3.1 1 m 20 cm` | It's 100 cm wide, with the note "20 cm". |
| `T1 12, 3, dead` | It's T1 at 12 m, 3 cm wide. |
| `4 12 3.4 ?` | It's tag 4 at 12 m, 3.4 cm wide. |
| `1,411,5.1,30` | Its row number is the tag, at 411 m. |
| `412, 3,4` or `412,3,4,?` | It's at 3 m, 4 cm wide. |
| `Transect 3 2026` | This title is a colony. |

These are its other limits:

- `412, 7.1, 30,2 pieces` and `413, 5, 30, 2024` are refused for their commas, though they may be sound.
- An unreadable row is nobody's rival, so a match beside it may be wrong. The route only says that it leaves such a row out.
- A whole tag that you add later doesn't question a pair that you made.
- A tape length that you give is trusted against the tags, and stays when you paste new lists over the old. Its field refuses `30 m` and `30,5`.
- On a blind guess at the length, the right candidate may not be offered.
- Two neighbors that moved together can't be told from a shifted tape. They can become anchors, join as clear matches, and pull nearby places and marks along.
- A tag with a `?` is never an anchor, even if you pair it yourself.
- While two lines are identical, your earlier decisions may show on either, and one stays where it shows if a later one is in its way.
- Identical lines take their decisions in order from the top if you erase the list and paste it again, or delete one of two that are side by side. If you join and split them, or cut one and paste it back, they count as a row and its copy.
- If you paste a copy into another line and split it off afterward, the page can take the wrong line for the copy. That happens if the line is indented, or the list has had other identical lines, so press Enter first.
- If saved work is damaged while the page is open, the message calls your own lists the example. Damage that still reads as sound work isn't noticed, and a damaged pair that you made by hand may not be offered again.
- More than five labels at one distance hide each other, and zooming out leaves off those that have no room. Widths are shown to the millimeter.

## What's proved, and what's only tested

The proofs start from the rows as they were read, take the scores and tolerances as given, and stop short of the screen. So reading a line, the values of the tolerances, and all that the page words, draws, copies, prints, exports, saves and does at a click are only tested. Within that, the following are proved.

- **Rows.** Each line that isn't blank becomes a row, in order and exactly as written. The list behind *Every row* has each once, with its line, status and partner. A width is what was read from the row's third cell, is unknown only if that's question marks, and never stands in for another row's. That what was read is what you meant is only tested.
- **Tags.** Two that can't be the same have a wrong digit, unless one is wholly overgrown, and two that agree in full differ only in zeros and dashes. No digit is wrong if the legible ones agree from the right, with leading zeros put back. That last rule is only tested for two tags with parts, and for a zero that's dropped inside a tag. So is the count of hidden and wrong digits, except in plain numbers of the same length.
- **Pairs.** No row is in two pairs, and an unreadable row is in none. A pair joins by itself only if it meets the rules for matching and outscores every rival. Every such pair does join, unless your decision or a blind guess is in its way. Other candidates are offered, best first, while their rows are free and you haven't ruled them out. A row counts as waiting just when it has such a candidate. A missing width costs a pair only its points for size, which don't count toward a rival's lead. That a tie waits however its zeros are written is only tested.
- **Decisions.** A decision names one row of each list, replaces only those that it contradicts, and changes no row, place or score. Every pair that isn't yours would join with no decisions at all. What you confirm is paired, and undoing a match frees its two rows and changes no other pair.† That a decision follows its row through an edit is only tested, and so are Undo and Redo.
- **Reversing.** Unless the tape is lined up, the switch measures each sighting from the other end, by your length if you gave one, and moves no colony. Nothing joins by itself on a blind guess. The length that the page works out is only tested.
- **Lining up.** Each anchor's tags agree as step 1 says, and anchors are at least 1 m apart on both tapes. Places and marks follow them as described, whatever the tape's length, and no two sightings or stops ever cross. With too few anchors, or with the switch off, lining up moves nothing. That the right anchors are chosen is only tested, against a slow model. Tests alone also cover the order of two sightings that land together, and that switching off restores everything.
- **Advice.** Going by each setting's count, the one suggested gains at least two clear matches, and is the best unless a blind guess is involved. The counting, the ties and the advice on a blind guess are only tested.
- **The route.** Each readable, unpaired colony has one stop, and there are no others. Its mark is last year's place carried over to today's tape, the marks run in order from the end that you chose, and its neighbors are the nearest pairs. The rounding, the distances to the neighbors and the one in the heading are only tested.
- **Saved work.** Opening it reopens the decisions that contradict each other, keeps the rest, and confirms or rules out nothing. It changes neither list nor the tape, and sound work opens unchanged. Noticing unreadable work, and keeping a clear match off a freed row, are only tested.
- **Crashes.** Reading, matching, undoing a match, the route, the list of rows and the sonar's layout can't crash, and nor can an index or a sum in the views. This leaves out Stet's own parts and running out of memory or time, and relies on Stet's model of a page.

† These two hold while your decisions don't contradict each other. It's proved that opening saved work removes any contradiction, and that deciding, undoing a match and editing a list add none. Where an edit moves a decision from a copy to its original, that's checked on every call. That nothing else changes a decision is only tested.

The printed route is tested with the print styles, at the width of a sheet. Nothing checks its colors or page breaks, that *Print* opens the browser's dialog, or that a coral's title appears on the sonar.

## Stet's parts

The page uses the look, icons, tabs, dialog, toasts, shortcuts, data_table, code_view's field, undo and zoomable's buttons. It leaves out some others:

- Zoomable's frame would enlarge the labels along with the tape, so crowded ones would still overlap.
- A toast for each pairing would cover the next buttons, so a line by the tabs says it.
- A combobox needs typing with wet hands, so pairing by hand has a plain select, nearest first.
- Uploads aren't needed, since the lists are pasted.
- Tooltips aren't needed, since a coral's details are a click away and an SVG title does for a glance.
- The route isn't a data_table, since its order mustn't be sorted or filtered.

# Reviews

One bug below is still open: the second review's third, about saved work that's damaged while the page is open. The others are fixed. Of the gaps, so are `411, 5,1, ?`, `411, 5.1, 1,2 m` and an Undo that took a pasted list along with a word.

## 2027-01-08, at 9504c3f

I used the built page in Chromium. A slash separates lines below.

These showed no bug: the main example in each of the ticket's seven cases; a tie with a missing width; unknown widths on the copied route, under the print styles and in the CSV file; double clicks; two tabs; full storage and a bad tape length, which both get a message; and replacing a transect, undoing that and reloading. On 60 random surveys, with either switch on or off, every row was listed as written, pairs named each other, and the route had just the unpaired colonies, in order and with their own widths. Undoing a match, in 44 of them, freed only its rows. A slate for 300 colonies took 1 s to paste and 0.2 s for each key, and one for 1,000 took 5 s and 0.6 s. I also gave the row reader some 50 odd lines. I didn't try damaged saved work.

### Bugs, worst first

1. **One tag that's written twice settles a reversed tape's length, and the wrong colony joins.**
   - Input: register `411 5 30` / `412 8 30` / `358 19.4 24` / `522 12 40`, slate `358 7.6 25` / `358 7.6 25` / `41? 22 30`. Switch on *Reverse today's tape*. The tape is really 30 m, and 358 has rolled 3 m, as in the example.
   - Right: the page asks for the length, nothing joins, and the route warns. README.md says that it takes "two or more whole tags that agree", and there's one. The page does all that if 358 is written once. Given 30 m, `41?` joins 412, and 411 is a stop at 25.0 m.
   - Seen: it takes the tape as 27 m, and `41?` is a clear match with 411, which leaves the route. She's sent to find 412, which she has seen, and to 522 at 15.0 m, where it's at 18.0 m. There's no message or caution, only "27 (guess)" in the empty length field.

2. **A quoted CSV cell with a decimal comma gives a width that she didn't write.**
   - Input: register `411,"5,1",?` / `533,12.5,"1,2 m"` / `544,"14,5",`. That's how a spreadsheet writes such cells.
   - Right: 411 is at 5.1 m with its width unknown and 533 is 120 cm wide, or else they're unreadable, as `411,"5,1",30` is. 544 is unreadable, since its width is empty. The ticket says that the page never shows a width that she didn't write. Unlike README.md's `412,3,4,?`, these can be told from good rows by their quotes.
   - Seen: all three are stops, with no warning: 411 at 5.0 m, "1 cm wide, ?"; 533, "1 cm wide, 2 m"; and 544 at 14.0 m, "5 cm wide". On the slate against `411 5.1 30`, the first waits with "30 cm → 1 cm (−97%)".

3. **Pasting a copy of a row just above it, and editing the copy, takes the original's decision away.**
   - Input: register `411 5 30` / `522 9 40`, slate `41? 5.1 30`. Undo the match and rule out 411. Paste the same line above the slate's row, and change the new line to `41? 2.1 30`.
   - Right: 411 stays ruled out and on the route. README.md says that decisions outlast edits to other rows, and she never touched this one. Its exceptions for twins are deleting one and replacing the list.
   - Seen: `41? 5.1 30` is a clear match with 411 again, and 411 leaves the route, with no message.
   - The decision can also move. With register `211 9.6 30 pink` / `217 10.2 30 brown`, pair `21? 9.9 32 brown` with 217, paste a copy above it, and change the copy's note to `pink`. The pink sighting is now "Paired by you" with the brown colony, and the brown one waits.

4. **A good row is refused if its note lists three numbers.**
   - Input: `411 5.1 30 photos 12, 13, 14`, in either list. It's the same with `lobes 12; 9; 8`, or a width of `?`.
   - Right: 411 at 5.1 m, 30 cm wide, with that note. README.md allows "any note", and neither of its rules for a split tag fits this row.
   - Seen: it's unreadable, with "The tag seems to have a space in it. Write it as one word.", which she can't act on. On the slate, that sends her to find a colony that she has seen.
   - `411 5.1 30 photos 12, 13, ?` is refused too, and was readable before the ticket (at bc65c54). The ticket says that lists with every width get the same pairs as before.

### Gaps for the owner to decide

Each may be deliberate, but could mislead her.

- **An unreadable row is no rival.** With register `411 5 30` / `412 5.4 2?`, `41? 5.2 30` is a clear match with 411. With `?` for that width it waits. The route says that it leaves out a row, but not that the match may be wrong.
- **Two neighbors that moved together** (in README.md), **and the page advises lining up by them.** Take register `101 2 30` / `202 5 40` / `550 9 25` / `303 10 20` / `304 10.3 20` / `404 20 35` / `505 25 30`, and a slate that lacks 550 and has only 303 and 304 moved, by 3 m. It suggests lining up, "6 clear matches instead of 4". That moves 550's mark from 9.0 m to 11.4 m, with no caution.
- **Bad rows that read as good ones** (the first three are in README.md). `4 12 3.4 ?` is tag 4 at 12 m, and `Transect 3 2026` is a stop. `411, 5,1, ?` is 1 cm wide, which is likelier now that `?` is a width. `411, 5.1, 1,2 m` is 1 cm wide too. A column of row numbers, as in `1,411,5.1,30`, gives tag 1 at 411 m.
- **Units that are misread with no warning.** A width of `1.2 meters` is 1.2 cm, `1,200 mm` is 0.1 cm, `30 M, pale` is 3000 cm, and `12"` between tabs is 12 cm. A distance of `9,100 mm` is 0.009 m.
- **A width is shown to the nearest millimeter,** so `30.25` is "30.3 cm wide" on the route.

## 2027-01-08, second review, at ba6ae46

I used the released page in Chromium, with real keys and the clipboard, and looked where the review above didn't. The code hasn't changed, so its four bugs are still open.

These showed no bug: 17 kinds of damaged or odd saved work, opened afresh; holding Enter on a button; arrow keys among corals in one place; sorting, searching and scrolling *Every row*, and Mend; the print styles in dark mode; a phone's width; and fast typing in a long slate. In a test that I didn't commit, every tag of up to seven of `A012-` fitted itself, also with a digit hidden or a leading zero added, which covers tags with parts. With 300 colonies on 20 to 50 m, a key took 0.4 to 1.4 s, even with every tag buried. With 200 tags like `0-00-00-0123` it took 3.6 s. I didn't try a browser crash, a touch screen or another browser.

### Bugs, worst first

1. **Ctrl+Z in a list, after the page has changed that list, writes rows that she never wrote.**
   - Input: press *Paste your own lists*, and paste the register `411 5 30` / `522 9 40` and the slate `411 5.1 30` / `522 9.1 41`. Select the whole slate and erase it, or paste something over it. Press the Undo button, which brings it back. Click in the slate and press Ctrl+Z.
   - Right: it goes back another step, or does nothing. Undoing should only give a list that she once had, and the ticket says that the page never shows a width that she didn't write.
   - Seen: the slate is joined to a copy of itself, as `411 5.1 30` / `522 9.1 41411 5.1 30` / `522 9.1 41`, and saved. That has a sighting of 522 with a width of 41411 cm. 522 loses its match and goes on the route. No row is unreadable, and there's no message.
   - It also goes wrong after *New transect*, which leaves the caret in the register. On a first visit, open Lists and paste those two lists over the example's. Press *New transect*, Replace, and then Ctrl+Z to get them back. The slate fills with the example's 15 invented rows, and a second Ctrl+Z brings the example's register.
   - In both cases the Undo button still reaches her work, but its steps don't outlast a reload.

2. **A comma before the note makes a good row unreadable, if its width has a decimal or a unit that touches it.**
   - Input: `411 5.1 30.5, pale` or `411 5.1 30cm, pale`.
   - Right: 411 at 5.1 m, with that width and the note "pale". The page reads `411 5.1 30, pale`, `411 5.1 30.5 cm, pale` and README.md's `411 5.1 ?, pale` that way, so filling in that last row's width shouldn't break it.
   - Seen: it's unreadable, with "The width should be a number of centimeters, above 0", which it is. On the slate, that puts a colony that she has seen on the route. The route does warn of an unreadable row.

3. **If saved work is damaged while the page is open, the page calls her own lists the example.** This one is minor, and loses nothing.
   - Input: paste any two lists. From a second tab, set `stet-account/:unsent/survey` in local storage to `{`.
   - Right: the message matches what's on the screen. README.md says that the page says so and opens the example.
   - Seen: "Your saved work couldn't be read, so this is the example", above her own lists and matches. Believing it, she may replace the only good copy.

### Gaps for the owner to decide

- **Finding the whole tag doesn't question her earlier guess.** With register `211 9.6 30` / `217 10.2 30`, pair `21? 9.9 32` with 217. Then add `217 10.2 31` to the slate, as README.md says to do with a find. It's an extra, with "No colony that's left fits this sighting", and 211 is "Not seen today". Nothing waits or mentions that 217 is taken, and pairing by hand offers only 211.
- **A given tape length is trusted against the tags, and the route never doubts it.** Take register `101 5 30` / `202 10 40` / `550 15 25` and slate `101 45 30` / `202 40 40`, reversed, with a length of 30. Both tags say 50. The sonar warns of a sighting past the end, but the route, which is what she takes down, has no caution and puts 550 at 15.0 m, where it's at 35.0 m.
- **A length from the last transect stays, out of sight.** Give 30 m, switch reversing off, and paste the register `101 25 30` / `202 30 40` / `550 28 25` / `303 40 20` and the slate `101 25.0 30` / `202 20 40` / `3?3 10 20` over the old lists. The page doesn't suggest reversing, as it does with no length. If she reverses anyway, the field shows 30, and every mark is 20 m out with no warning.
- **One Undo can take back a whole pasted list along with a later word.** Paste the slate, look at the route and the matches, come back and type a note. Undo empties the slate, and only Redo brings it back.
- **Whole numbers with a numeric fourth column are refused,** as in `411, 5, 30, 2024`, with "Write decimals with a point". README.md gives that rule only for rows of spaces.
- **A length in two units is cut short with no warning.** `411 5.1 1 m 20 cm` is 100 cm wide, and `411 12 m 40 cm 30 cm` is at 12.0 m and 40 cm wide. The rest becomes the note.
- **Labels hide each other in a clump.** With seven colonies at one distance, two labels are covered at every zoom, and a click there lands on another colony. The arrow keys and *Every row* are the way around it.
- **The tape's length refuses `30 m` and `30,5`** with only "This isn't valid", though the lists take both forms.

# Reviews

Each review describes the commit that it names. Bugs 1 to 4 have since been fixed, and 5 and 6 are
open. Of the things to decide, README.md now has rules for merging two who helped each other, an
open merge or menu, what Undo says, and two entries on one line.

## 2027-01-08, of commit 52645d8

I drove the release build in headless Chromium, mostly with real clicks and keys. A slash parts the
lines of a pasted list, and each case begins with a new street.

- 112 random steps of pasting, merging, removing, correcting, Undo and changing the period all agreed
  with a separate model, in the save, the beads, the necklaces and "Given and received".
- Two tabs, with one hidden or frozen, while a merge, a renaming, a new date or a question was open.
- Some 60 odd lines and names, mistyped dates, damaged links, a save cut short, and full storage.
- 5,000 favors over 60 and over 1,200 months, and a string each way between 24 neighbors. Nothing
  took two seconds to paste, open, merge or undo, and the links kept every favor.

I found no bug in the lifting or in merging.

### Bugs, worst first

**1. A mistyped date is wiped, and the favor is hung undated without a warning.**

- Input: in "When?", type 31 April 2026 (the keys `04312026`, in US English). Then click "Who
  helped?", enter Uma and Vic, and press "Hang it up". 29 February 2026 does the same.
- Right: it's refused. The day is impossible, and nobody emptied the field. The page does refuse it
  if the names are typed first and the button is pressed next.
- Seen: the click on the name blanks "When?", with no message. The page says "Uma helped Vic once.",
  and saves the favor with no date, so it's in no month or year. Opening the Diary blanks it too.
- A year of `26` or `20266` also ends in an undated favor. There a notice says "This page has changed,
  and your text may not have been saved", but doesn't say that the date is wrong.

**2. A new date falls on favors that another tab has put in the row's place.**

- Input: paste `Ada, Ben, 2, 2026-03-01`. In the Diary, begin to change that row's date to 5 May 2026.
  In a second tab, start a new street and paste `Ada, Ben, 7, 2026-03-01` / `Uma, Vic`. Save in the first.
- Right: it's refused, as README.md says it is "if another tab has meanwhile taken the row away, or
  renamed or replaced one of its neighbors". An open merge does stop for such changes.
- Seen: "The date is now 5 May 2026.", and the new street's 7 favors move to May. They also do if the
  second tab removes Ben, and then pastes `Ada, Ben, 7, 2026-03-01`. Neither tab was frozen.
- Likewise, an open renaming of Ada falls on the Ada of another street, if the second tab follows a
  link made from `Ada, Uma, 7`.

**3. A line that mixes separators makes up a neighbor, if its date has no year.**

- Input: paste `Ada; Ben, 3, March 14`. Or `Ada; Ben, 3, 14.03.`, or `Ada; Ben, 14/3`.
- Right: it's refused, as `Ada; Ben, 3` and `Ada, Ben, 3, March 14` both are. README.md refuses a line
  that could be read two ways, and a date that's written another way.
- Seen: it's accepted as one undated favor to a new neighbor called "Ben, 3, March 14".

**4. Case splits a Turkish name into two neighbors.**

- Input: paste `İpek, Ben` / `Ben, ipek`. Or `Işık, Ben` / `Ben, IŞIK`.
- Right: two houses and one necklace, since README.md says that case doesn't matter in a name.
- Seen: three houses, so the loop doesn't close.

### For the owner to decide

I saw each of these. They may be deliberate, but could hurt someone.

- **Undo can go before a reload.** Follow a link in a second tab, and agree to replace your street.
  The question says "Undo brings them back only until a reload". Enter a favor in the first tab, and
  neither tab can bring your street back. README.md has this limit, but the question doesn't.
- **The question goes by the total alone.** With `Ada, Ben, 40`, press "New street". In a second tab,
  start a new street and paste `Uma, Vic, 30`. "Replace it" in the first takes those 30 without asking
  again, though it spoke of the 40.
- **Two neighbors with a favor between them can't be merged** until it's removed. This is the open
  question in README.md. The refusal does say where the favor is.
- **An open merge can fall on namesakes** who have the same turns. It does if the tab was frozen while
  another removed Cleo and entered a new Cleo. It also does if the other tab undoes a replacement: the
  count changed from 5 to 20, and the merge was made on the street that came back.
- **An open menu passes to whoever takes that turn.** Open Cleo's menu, and replace the street by a
  link in another tab. The menu stays open, and "Remove, with their favors" removed Xi and 9 favors.
- **Dates and headings can become neighbors.** `Ada, Ben 2026-03-14` and `2026-03-14, Ada, 3` each hang
  undated favors, with a house named for the date. A heading row of two columns makes two houses.
- **A save that can't be read is replaced by a link without asking.** Its text is kept under
  `street.unread`, which the page gives no way to reach.
- **Curling can hide beads on an uncrowded street.** With six pairs of neighbors and four long strings
  of 6, as in the dates ticket's case 8, 4 of the 30 beads have their middle inside another.

## 2027-01-08, a second look, of commit dcbe7fb

The code is the same, so the four bugs above stand, and I looked elsewhere. I drove the release build
in headless Chromium. "The list" is the one in TICKET.md, and each case begins with a new street.

- 260 random steps in two tabs, with the animation on: lifting, the slider, curling, resizing, the
  spotlight, periods, corrections and Undo. After each, both pictures had just the saved favors of
  their periods, bead for bead, and nothing was logged.
- The tables' sorting, search and pages, name suggestions, double clicks, Ctrl+Z in fields and
  dialogs, "Several months", and impossible dates in the Diary's dialog.
- Links that arrive over a dialog or another link, Back, blocked storage, and a save with no dates.
- Some 50 more odd lines, and 39 streets of random Unicode names, which all survived a reload and a link.
- A phone's screen by touch, and pictures of 2 to 24 houses, straight and curled. A period with 999
  favors lifted its 276 necklaces in ten seconds.

I found two small bugs. Neither loses a saved favor.

### Bugs, worst first

**5. "Several months" takes a year of two digits, and then says that there are no favors.**

- Input: paste the list. In "Several months", type March `26` and April `26`, and press "Show them".
- Right: it's refused, since no favor can be dated before 2000, or else it shows the 8 favors of March
  and April 2026.
- Seen: the period becomes "March 26 to April 26", the picture is bare, and the caption is "No favors
  hang from March 26 to April 26." It means the year 26. Read as 2026, or as days, it's false.

**6. A link is dropped without a word if the page is already asking to replace the street.**

- Input: paste the list, and press "New street" or pick an example. Leave the question open, and go to
  a sound link to another street in the same tab, as from the address bar.
- Right: the page asks "Open the street in this link?", as it does over "Paste a list" or over another
  link's question. README.md says that a link replaces the street, after asking.
- Seen: the open question goes, none takes its place, and the link is erased from the address. The
  old street stays on show with no message, as if it were the link's.

### For the owner to decide

I saw each of these. They may be deliberate, but could hurt someone.

- **Undo doesn't say what it took, even outside the period.** Paste the list, and then
  `Ada, Dev, 40, 2026-05-01`. Choose March 2026 and press Undo, as if to go back to All time. No word
  on the page changes, but the 40 favors are gone, and the next change ends Redo.
- **In a sorted table, "One more" passes to other strings.** Paste `Ada, Ben, 1` / `Cleo, Dev, 2` /
  `Uma, Vic, 2`, and sort by "Favors". Click Ada's "One more" four times, a second or so apart, without
  moving the pointer. The rows change places, so Ada gains 2, and Cleo and Uma gain 1 each, unannounced.
- **"When?" keeps the day on which the tab was opened.** With the clock moved on 30 days and the field
  untouched, a favor was dated the month before. On All time, the page says only "Uma helped Vic once."
- **Curly quotes, which a phone may type, aren't quotes in a list.** `“Ada”, “Ben”, 3` / `Ben, Ada`
  makes four houses and no necklace. `“Li, Jo”, 3` hangs 3 favors from `“Li` to `Jo”`. Both are read
  rightly with straight quotes.
- **Two entries on one line become two names,** much as in bug 3. `Ada, Ben, 3; Cleo, Dev, 2` is one
  favor from "Ada, Ben, 3" to "Cleo, Dev, 2".
- **Taking the question's advice loses the link.** It says to use Share first, which takes "Keep mine".
  That erases the link from the address and the tab's history, so it has to be found again.
- **"Search by name" searches the counts too,** which matters where people go by house numbers. With
  `Ben, 12, 1` / `Cleo, Dev, 12`, a search for 12 lists both rows, in "Who helped whom" and the Diary.
- **On a curled street, a necklace can cover a name.** Paste `Christopher, Ben, 12` /
  `Ben, Christopher, 12`, lift and curl, in a wide window. The beads run through "Christopher".

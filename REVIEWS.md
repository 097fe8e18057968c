# Reviews

## 2027-01-08, of commit 52645d8

I drove the release build in headless Chromium, mostly with real clicks and keys. A slash parts the
lines of a pasted list, and each case begins with a new street.

- 112 random steps of pasting, merging, removing, correcting, Undo and changing the period all agreed
  with a separate model, in the save, the beads, the necklaces and "Given and received".
- Two tabs, with one hidden or frozen, while a merge, a renaming, a new date or a question was open.
- Some 60 odd lines and names, mistyped dates, damaged links, a save cut short, and full storage.
- 5,000 favors over 60 and over 1,200 months, and a string each way between 24 neighbors. Nothing
  took two seconds to paste, open, merge or undo, and the links kept every favor.

I found no bug in the lifting or in merging.

### Bugs, worst first

**1. A mistyped date is wiped, and the favor is hung undated without a warning.**

- Input: in "When?", type 31 April 2026 (the keys `04312026`, in US English). Then click "Who
  helped?", enter Uma and Vic, and press "Hang it up". 29 February 2026 does the same.
- Right: it's refused. The day is impossible, and nobody emptied the field. The page does refuse it
  if the names are typed first and the button is pressed next.
- Seen: the click on the name blanks "When?", with no message. The page says "Uma helped Vic once.",
  and saves the favor with no date, so it's in no month or year. Opening the Diary blanks it too.
- A year of `26` or `20266` also ends in an undated favor. There a notice says "This page has changed,
  and your text may not have been saved", but doesn't say that the date is wrong.

**2. A new date falls on favors that another tab has put in the row's place.**

- Input: paste `Ada, Ben, 2, 2026-03-01`. In the Diary, begin to change that row's date to 5 May 2026.
  In a second tab, start a new street and paste `Ada, Ben, 7, 2026-03-01` / `Uma, Vic`. Save in the first.
- Right: it's refused, as README.md says it is "if another tab has meanwhile taken the row away, or
  renamed or replaced one of its neighbors". An open merge does stop for such changes.
- Seen: "The date is now 5 May 2026.", and the new street's 7 favors move to May. They also do if the
  second tab removes Ben, and then pastes `Ada, Ben, 7, 2026-03-01`. Neither tab was frozen.
- Likewise, an open renaming of Ada falls on the Ada of another street, if the second tab follows a
  link made from `Ada, Uma, 7`.

**3. A line that mixes separators makes up a neighbor, if its date has no year.**

- Input: paste `Ada; Ben, 3, March 14`. Or `Ada; Ben, 3, 14.03.`, or `Ada; Ben, 14/3`.
- Right: it's refused, as `Ada; Ben, 3` and `Ada, Ben, 3, March 14` both are. README.md refuses a line
  that could be read two ways, and a date that's written another way.
- Seen: it's accepted as one undated favor to a new neighbor called "Ben, 3, March 14".

**4. Case splits a Turkish name into two neighbors.**

- Input: paste `İpek, Ben` / `Ben, ipek`. Or `Işık, Ben` / `Ben, IŞIK`.
- Right: two houses and one necklace, since README.md says that case doesn't matter in a name.
- Seen: three houses, so the loop doesn't close.

### For the owner to decide

I saw each of these. They may be deliberate, but could hurt someone.

- **Undo can go before a reload.** Follow a link in a second tab, and agree to replace your street.
  The question says "Undo brings them back only until a reload". Enter a favor in the first tab, and
  neither tab can bring your street back. README.md has this limit, but the question doesn't.
- **The question goes by the total alone.** With `Ada, Ben, 40`, press "New street". In a second tab,
  start a new street and paste `Uma, Vic, 30`. "Replace it" in the first takes those 30 without asking
  again, though it spoke of the 40.
- **Two neighbors with a favor between them can't be merged** until it's removed. This is the open
  question in README.md. The refusal does say where the favor is.
- **An open merge can fall on namesakes** who have the same turns. It does if the tab was frozen while
  another removed Cleo and entered a new Cleo. It also does if the other tab undoes a replacement: the
  count changed from 5 to 20, and the merge was made on the street that came back.
- **An open menu passes to whoever takes that turn.** Open Cleo's menu, and replace the street by a
  link in another tab. The menu stays open, and "Remove, with their favors" removed Xi and 9 favors.
- **Dates and headings can become neighbors.** `Ada, Ben 2026-03-14` and `2026-03-14, Ada, 3` each hang
  undated favors, with a house named for the date. A heading row of two columns makes two houses.
- **A save that can't be read is replaced by a link without asking.** Its text is kept under
  `street.unread`, which the page gives no way to reach.
- **Curling can hide beads on an uncrowded street.** With six pairs of neighbors and four long strings
  of 6, as in the dates ticket's case 8, 4 of the 30 beads have their middle inside another.

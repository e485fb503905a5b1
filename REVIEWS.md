# Reviews

The first review's bug 1 and the second's four bugs have been fixed. The owner has kept the other two
bugs and the points to decide as they are, and README.md gives them as limits or rules.

## 2027-01-08, of b8f9f1a

I tried the built page in Chromium, from 390 to 1280 wide, and through page tests that aren't
committed: double clicks, filters and sorts, odd amounts, dates and group names, pasted lists, two
tabs, full storage, damaged saves and backups, Undo, and deadlines that pass while an event is off.
On 120 generated weddings, with prices and counts up to their limits, the totals, Adds, savings,
removals and the Payments tab's three figures all matched a separate model, to the cent. A click
takes half a second at most with 20,000 households, and pasting 3,000 takes under a second.

"The small wedding" is the one in site/src/helpers.tests.

### Bugs, worst first

**1. Clicking a reply to No in the Waiting list records Yes, and can change another household.**

- Input: in the example, filter Replies to Waiting. Click Cousin Arjun's reception "?" twice without
  moving the pointer, which is how to click a reply to No.
- Right answer: Arjun is No, nobody else changes, and the high total is $37,145.60, as it is without
  the filter. README.md says "Click a reply to change it", and this list is where replies get entered.
- What it did: the first click made Arjun Yes, and his row vanished. With a double click, the second
  click was lost, so he stayed Yes and the high total stayed $37,339.12. With 0.6 seconds between the
  clicks, the second landed on the next row and turned **The Desais from Yes to No**, for a high total
  of $35,919.68. No notice showed either time. A deadline would lock these wrong counts.
- A list that's sorted by the reply does it too. With the unknowns first, the same two slow clicks
  on The Mehtas made both them and Cousin Arjun Yes.

**2. A tab whose save failed later wipes out what another tab has saved.**

- Input: open the small wedding in tab A. With storage full (`set_storage_full`), click Berg's
  shuttle, and A says that it couldn't save. Make room, open tab B, and call off the brunch, which is
  saved. In A, click Cruz's reception reply.
- Right answer: the brunch stays called off, or the planner is told that it's about to be lost.
  README.md says that an edit saves only the fields that it changed.
- What it did: both tabs have the brunch back on, at $1,595 and $1,595 where it should be $1,495.
  A's warning went away, and B showed none. It takes a failed save, so it should be rare.

**3. Ditto marks in a pasted list's skipped column drop households.**

- Input: paste this, with a tab for each `→`.

      Name→Adults→Address
      Ann Lee→2→4 Elm St
      Bo Lee→1→"
      Cy Ng→3→9 Oak Rd
      Di Ng→2→"
      Ed Fox→1→2 Ash Ln

- Right answer: 5 households with 9 adults, or a refusal, which a list with just one such mark gets.
  README.md says that the Address column is skipped, so it shouldn't decide who's invited.
- What it did: it added Ann, Bo and Ed, and left out Cy and Di. The only sign was the form's count,
  "3 households, with 4 adults". Notes does the same. The text is also valid as one quoted address of
  three lines, and real ones like that are read correctly today.

### For the owner to decide

I saw each of these. They follow from rules or gaps that README.md gives, but could hurt a planner.

- **A what-if that's left on past a deadline loses the guarantee for good.** In the small wedding,
  call off the reception, wait two days and put it back on. Caterer is locked at 0 adults, and only
  the Vendors tab says so. When Abara cancels, its low bill is $110. Had the event stayed on, it would
  be $385. Typing a past date while the event is off also locks at 0. Should putting it back on warn?
- **A called-off event's vendors can still cost their whole bill,** though the ticket says that they
  cost nothing. The example's dinner saves $0 of its $2,352. A flat fee is kept too: with a final
  count that was due yesterday, Alder Barn costs $9,500 when the reception is called off, and without
  one it costs its $2,850 deposit.
- **Calling off forgives a non-refundable payment that's overdue.** An unpaid $50 one to Cafe, due
  yesterday, comes to $0 and is no longer overdue. The vendor may still expect it.
- **A backup's question lists guarantees, but not the payments that would be lost.** Save a backup,
  mark Cafe's $100 balance paid and open the backup. Paid goes back to $0. Undo restores it, but not
  after a reload or midnight.
- **Two tabs can lose an entry without a word.** If both mark one payment paid, at $70 and then $50,
  it's $50. If one clears a locked vendor's date while the other types a guarantee of 40, that form
  closes as if saved, and there's no guarantee.
- **A guest who says yes after a deadline can cancel for free.** Cruz takes the low total from $985
  to $1,295 and back, though the vendor may have been given the higher count.
- **"Same as an adult" is only copied once.** Add a vendor at $10 an adult with the child's price
  blank, and later change it to $20. A child is still $10, as the form and the row show.
- **The Waiting list includes replies to a called-off event.** Cruz is in it with the reception off.

## 2027-01-08, second review, of 6320ba2

I looked where the review above didn't, with real keys, clicks, touches and the clipboard, in the
release build in Chromium from 390 to 1920 wide. Its three bugs are still open, and aren't repeated.

I tried typing in the grid, sorted and filtered too, and pasting, copying and clearing its blocks.
I also tried a half-typed cell against Undo, a backup, scrolling and another tab's removal, Ctrl+Z
inside forms, Undo and Redo across a new wedding, double clicks on Save, amounts in German, French
and Arabic browsers, a two-digit year, and scrolling through 40 vendors and 240 payments. Apart from
what follows, those held. Pasting a block over 3,000 households takes under a second. I found no
wrong sum, but the bugs below put wrong guests into the sums.

All start from the example, whose totals are $32,239 and $37,339.12.

### Bugs, worst first

**1. Typing "Unknown" in a reply's cell records No.**

- Input: click The Iyers' reception Kids cell, press Right, type `Unknown` and press Enter.
- Right answer: their reply is Unknown, and the high total stays $37,339.12. That's the choice's own
  name, the grid says "Click a cell and type", and pasting the same word there works.
- What it did: their reply became **No**, with no notice. The high total fell to $35,587.54, under
  the budget, and they no longer owe a reply. `unknown` and `unsure` do the same, typed fast or at
  0.4 seconds a key. Just `u` works. `?`, which is what the cell shows for Unknown, is silently ignored.

**2. On a tablet, clicking a reply moves the grid, so the next click changes another household.**
Unlike the first bug of the review above, this needs no filter or sort.

- Input: on a first visit at 820x1180, click or tap the middle of The Iyers' reception "Yes" twice,
  0.7 seconds apart, without moving.
- Right answer: The Iyers go to No and then Unknown, nobody else changes, and the totals are as they
  began. That's what happens at 1024 and 1280 wide.
- What it did: the grid jumped up over 50 pixels at the first click. The Iyers stayed No, and
  **The Desais went from Yes to No**, with no notice, for totals of $31,931 and $35,145.60. It's the
  same at 768 and 834 wide.
- A saved plan does it too, by 18 pixels. Call off the brunch, put it back on, and click the middle
  of Cousin Arjun's reception "?" three times, 0.6 seconds apart. He should be back at "?". He was
  left at No, and The Iyers went from Yes to No, for a high total of $35,394.02.

**3. An arrow key after typing in a cell saves a wrong count or reply.**

- Input: click Cousin Arjun's reception Adults cell, and press `2`, Right, `1`, Enter.
- Right answer: 2 adults and 1 child, for a high total of $37,895.54, as with Tab. README.md says to
  type them "as in a spreadsheet", where an arrow keeps what was typed and moves on.
- What it did: it saved **21 adults**, for $42,133.52. The only notice was of 3 more tables. In the
  first row's brunch Adults, `3`, Down, `4`, Enter saved 34, with no notice at all.
- In The Mehtas' reception reply, `y`, Down and a click on another cell saved **No**, not Yes.

**4. A pasted line whose number touches a bracket or a dash becomes a household of nobody.**

- Input: in Paste a list, give these three lines.

      Ann Lee, 2
      The Okafors (4)
      Bo Ng-3

- Right answer: a refusal. README.md says that "a pasted line that has a number and only one cell is
  refused", and `Bo Ng: 3` is.
- What it did: it added "The Okafors (4)" and "Bo Ng-3" with no guests, so seven people are in no
  total. The only sign was the form's count, "3 households, with 2 adults". `Bo x3` and `Cy|2|1` do
  the same. A test accepts `Jo +1` on purpose, so the rule's wording may be too wide as well.

### For the owner to decide

I saw each of these. They may be meant, but could hurt a planner.

- **Paying part of an overdue payment clears the warning.** Mark Valley Coaches' overdue $500 as
  paid, at $100. Nothing is overdue, and the other $400 joins the balance that's due on the wedding
  day. The vendor would still expect it now.
- **Delete, after ticking a household, clears another household's cell, even out of sight.** Click
  Anil & Sunita Rao's reception Adults, scroll to the end, tick The lab and press Delete. The lab
  stays, the Raos' 2 adults are gone, and the grid doesn't scroll or name them: "Changed 1 cell".
- **A Shift-click on a reply changes it.** Selecting a block to copy, from the first name to The
  Iyers' brunch "Yes", turned that to No.
- **A pasted list takes repeats and a spreadsheet's total as households.** Ann with 2, Bo with 3 and
  a last row of `Total` with 5 come to 10 adults. The same line twice counts twice, with no warning.

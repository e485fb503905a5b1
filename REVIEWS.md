# Reviews

## 2027-01-08, of b8f9f1a

I tried the built page in Chromium, from 390 to 1280 wide, and through page tests that aren't
committed: double clicks, filters and sorts, odd amounts, dates and group names, pasted lists, two
tabs, full storage, damaged saves and backups, Undo, and deadlines that pass while an event is off.
On 120 generated weddings, with prices and counts up to their limits, the totals, Adds, savings,
removals and the Payments tab's three figures all matched a separate model, to the cent. A click
takes half a second at most with 20,000 households, and pasting 3,000 takes under a second.

"The small wedding" is the one in site/src/helpers.tests.

### Bugs, worst first

**1. Clicking a reply to No in the Waiting list records Yes, and can change another household.**

- Input: in the example, filter Replies to Waiting. Click Cousin Arjun's reception "?" twice without
  moving the pointer, which is how to click a reply to No.
- Right answer: Arjun is No, nobody else changes, and the high total is $37,145.60, as it is without
  the filter. README.md says "Click a reply to change it", and this list is where replies get entered.
- What it did: the first click made Arjun Yes, and his row vanished. With a double click, the second
  click was lost, so he stayed Yes and the high total stayed $37,339.12. With 0.6 seconds between the
  clicks, the second landed on the next row and turned **The Desais from Yes to No**, for a high total
  of $35,919.68. No notice showed either time. A deadline would lock these wrong counts.
- A list that's sorted by the reply does it too. With the unknowns first, the same two slow clicks
  on The Mehtas made both them and Cousin Arjun Yes.

**2. A tab whose save failed later wipes out what another tab has saved.**

- Input: open the small wedding in tab A. With storage full (`set_storage_full`), click Berg's
  shuttle, and A says that it couldn't save. Make room, open tab B, and call off the brunch, which is
  saved. In A, click Cruz's reception reply.
- Right answer: the brunch stays called off, or the planner is told that it's about to be lost.
  README.md says that an edit saves only the fields that it changed.
- What it did: both tabs have the brunch back on, at $1,595 and $1,595 where it should be $1,495.
  A's warning went away, and B showed none. It takes a failed save, so it should be rare.

**3. Ditto marks in a pasted list's skipped column drop households.**

- Input: paste this, with a tab for each `→`.

      Name→Adults→Address
      Ann Lee→2→4 Elm St
      Bo Lee→1→"
      Cy Ng→3→9 Oak Rd
      Di Ng→2→"
      Ed Fox→1→2 Ash Ln

- Right answer: 5 households with 9 adults, or a refusal, which a list with just one such mark gets.
  README.md says that the Address column is skipped, so it shouldn't decide who's invited.
- What it did: it added Ann, Bo and Ed, and left out Cy and Di. The only sign was the form's count,
  "3 households, with 4 adults". Notes does the same. The text is also valid as one quoted address of
  three lines, and real ones like that are read correctly today.

### For the owner to decide

I saw each of these. They follow from rules or gaps that README.md gives, but could hurt a planner.

- **A what-if that's left on past a deadline loses the guarantee for good.** In the small wedding,
  call off the reception, wait two days and put it back on. Caterer is locked at 0 adults, and only
  the Vendors tab says so. When Abara cancels, its low bill is $110. Had the event stayed on, it would
  be $385. Typing a past date while the event is off also locks at 0. Should putting it back on warn?
- **A called-off event's vendors can still cost their whole bill,** though the ticket says that they
  cost nothing. The example's dinner saves $0 of its $2,352. A flat fee is kept too: with a final
  count that was due yesterday, Alder Barn costs $9,500 when the reception is called off, and without
  one it costs its $2,850 deposit.
- **Calling off forgives a non-refundable payment that's overdue.** An unpaid $50 one to Cafe, due
  yesterday, comes to $0 and is no longer overdue. The vendor may still expect it.
- **A backup's question lists guarantees, but not the payments that would be lost.** Save a backup,
  mark Cafe's $100 balance paid and open the backup. Paid goes back to $0. Undo restores it, but not
  after a reload or midnight.
- **Two tabs can lose an entry without a word.** If both mark one payment paid, at $70 and then $50,
  it's $50. If one clears a locked vendor's date while the other types a guarantee of 40, that form
  closes as if saved, and there's no guarantee.
- **A guest who says yes after a deadline can cancel for free.** Cruz takes the low total from $985
  to $1,295 and back, though the vendor may have been given the higher count.
- **"Same as an adult" is only copied once.** Add a vendor at $10 an adult with the child's price
  blank, and later change it to $20. A child is still $10, as the form and the row show.
- **The Waiting list includes replies to a called-off event.** Cruz is in it with the reception off.

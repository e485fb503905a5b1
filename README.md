# Guest List Vendor Budget

A wedding's guest list that drives every vendor's bill through its minimums and steps, and shows
what one more guest really costs. It runs in the browser with no server, and saves there as you go.
It's written in Stet, whose pages are experimental, and it has been tried only in Chromium.

    stet run --watch    # serves it, and needs Node 22.15 or later
    stet test           # the page tests need Chromium
    stet prove
    stet release        # writes the site to site/dist

## Using it

It opens on an example, which **Start your own** replaces. The low total is the cost if every
unknown says no, and the high total if they all say yes. A switch chooses which of the two a
household or a guest is priced against.

- **Guests.** Type adults and children under each event as in a spreadsheet, or paste a list. Click
  a reply to change it, and the bus for a household that takes the shuttle. Tick households to see
  what they add at each vendor, and which tables or buses they trigger.
- **Vendors.** Each serves one event, and charges per head, per table, per bus or a flat fee. It may
  have a minimum spend, a service charge, tax, and dates when the final count and balance are due.
- **Payments.** Add a vendor's deposits and other payments, and mark them paid. The tab shows what's
  paid, what's still to pay and when, and any refunds. What's overdue is counted beside the tabs.
- **One more guest.** A chart prices each of the next 30 guests, and says why.
- **Called off.** The switch on an event's card takes it out of every figure, until it's switched
  back. Its numbers and replies stay in the grid, dimmed, and can still be changed.

At the top are Undo (Ctrl+Z), backups, the budget and a CSV of the list.

## Limits, and what to do about them

- **After a failed save, that tab's next change overwrites what other tabs have saved.** Save a
  backup from it, and reload it before you change anything more. Then enter again what wasn't saved.
- **Two ditto marks (`"`) in a pasted list hide the rows between them.** Write those cells out or
  empty them, and check the form's count of households before you add them.
- **Repeats and a total row in a pasted list count as households.** Take them out first.
- **Paying part of a payment moves the rest to the balance, where it's no longer overdue.** Add a
  payment for the rest, with the first one's date.
- **Calling off can bring an overdue non-refundable payment to $0.** Ask the vendor whether it's
  still owed. If you pay it, mark it paid and type the amount.
- **Waiting includes replies to a called-off event.** They're dimmed, and needn't be chased.
- **Opening a backup loses the payments recorded since.** Note them first, and enter them again. Or
  press Undo straight away.
- **A blank child's price copies the adult's only once.** When the adult's changes, change both.
- **Delete clears the current cell, even with another household ticked.** Use **Remove from the
  list** for a household, and Undo if a cell was cleared.
- **A Shift-click changes a reply.** Select a block with Shift and the arrows instead.
- **A typed guarantee is dropped if another tab clears its date.** Edit a vendor in one tab at a
  time. If it happens, enter the date and the count again.

## Rules that the brief doesn't give

- **The guaranteed count is those who had said yes when the deadline's day ended,** by the device's
  clock, even if the page was closed, unless you type another in the vendor's terms. A guest who's
  added later is charged for, but doesn't raise it. If you've given the vendor a higher number, type
  that.
- Clearing the date, or moving it to today or later, lifts the lock. The device's date going back
  doesn't, so a lock that a wrong clock made stays until its date is cleared or moved.
- A locked vendor keeps their guarantee when their event or way of charging changes. Where that
  changes whom they count, as another event does, or a change to or from buses, the form says before
  saving that the guarantee was for other guests, and how many of the new ones have said yes.
- **Nobody counts as coming to an event that's called off,** and its vendors charge no flat fee,
  minimum, service or tax. But one who's locked at one guest or more is billed as if everyone had
  canceled, with all of those, and paid non-refundable money stays spent. The card says what's left.
  If a vendor lets the couple off, clear the date of their final count, or make the payment
  refundable.
- A deadline that passes while its event is called off locks at nobody. That stands once the event
  is back on, so type the count that the vendor is then given.
- **Calling off an event changes no bill of another event's vendors, and putting it straight back on
  leaves every figure, reply and payment as it was.**
- A guarantee is a floor on the charge, so children can't stand in for adults at a lower price.
- The minimum applies before service. Service is charged on all of it, to the nearest cent.
- Tax is from 0 to 100%, with up to three decimals. It's charged after the guarantee and the minimum,
  and on service unless that's switched off. It's rounded once for each vendor, half a cent up.
- **A bill is never less than the vendor's paid non-refundable payments.** Any shortfall is its last
  line, with no service or tax. Every figure includes tax and this floor. If a deposit covers what a
  guarantee or a minimum leaves of a guest's price, the deposit is the reason that's given.
- A vendor has up to 24 payments. Each has a due date, and is above zero: dollars, or up to 100% of
  the whole bill. **No reply, passing day or change of terms alters what's recorded as paid.**
- In each outlook, all that's paid comes off the bill first. Unpaid payments follow by date, ties in
  the order entered, each at its amount or what's left. The rest is the balance, due on the date in
  the vendor's terms, or else the wedding's. Anything paid beyond the bill is a refund, which never
  reduces what another vendor is owed. So **paid plus still to pay, less any refund, is the bill.**
- What's still to pay is listed by date, then by vendor, with a balance after that vendor's payments,
  and undated balances last. A row is overdue once its day has ended. One that's $0 in both outlooks
  never is, and if it's a balance, it's left out.
- **Mark paid** offers the row's amount in the chosen outlook. It starts blank if that's $0 or over
  the limit, since neither can be recorded.
- A balance that's marked paid becomes a refundable payment of the dollars paid. It keeps its date,
  or takes today's if it had none. It counts as one of the 24, so a vendor who has 24 refuses it.
- The question before removing a vendor or a payment says what's been paid. If another tab changes
  what that vendor has been paid meanwhile, the removal is refused, and has to be asked for again.
  Marking a balance paid then takes a second press, so that two tabs don't both record the same money.
- Paid payments are listed by their due dates. The day on which one was paid isn't recorded.
- A child takes a seat, a household can be split between tables, and a bus makes one trip.
- An event's card warns whenever one more guest would need another table or bus, or the first. A
  selection's warnings are just for the vendors that count someone in it.
- **Clicking again in the same place never changes another household,** unless rows have come or
  gone in between, as by Undo or in another tab.
- **What's typed or pasted is recorded as it was given, or refused with a message,** apart from the
  limits above.
- **No row moves or disappears because of a change in the grid.** The list catches up when the
  search, a filter or the sort next changes. Until then, a row that stays counts as shown, for the
  ticks and the heading's box. Figures follow at once, and households that are added, removed or
  brought back by Undo still come and go.
- **A reply or a bus that's clicked or tapped stays under the pointer.** When what's above the grid
  changes height, the page scrolls to match, or leaves a gap at its top until you go to another of
  its tabs. Notices and the selection's panel keep clear, and a half-hidden cell stays where it is.
- In a cell that was begun by typing over it, an arrow keeps what was typed and moves one cell, or
  stays at the edge. It refuses what Enter would. In a cell that's opened by Enter, F2 or a double
  click, the arrows move the caret or the choice.
- A reply's cell takes yes, y, no, n, unknown, u and ?, typed or pasted, in capitals or not. A bus's
  takes the first four. Anything else is refused. An emptied cell is unknown, or no bus.
- No search or filter changes the ticks. The selection's figures and **Remove from the list** cover
  every ticked household, and the panel says how many are hidden. The box in the grid's heading ticks
  or unticks only the rows shown, and **Clear selection** clears them all.
- While there's a selection, notices move clear of it: to the left, or in a narrow window the top.
- The selection's panel says how many vendors and warnings are out of sight below, and pressing that
  scrolls on. Any warnings after the first two follow the vendors.
- On a phone, which is any window under 672 pixels wide, the grid has each household's name, its
  reply to the event that you choose, and what it adds across all three. **All columns** brings back
  the whole grid, which scrolls sideways.
- Undo stops at midnight, since going back past a deadline would change its guarantee. It also stops
  at a reload, or at another tab's change.
- A backup opens with its own counts, so one from before a deadline locks at its own yeses. The
  question that comes first lists any guarantees that stand now, and any that will once it's open.
  If they've changed since they were drawn, **Open** shows the new ones and has to be pressed again.
- Money is in dollars. A price, a minimum, a payment or the budget can be up to $1,000,000. The list
  can have a million places across the three events.
- An edit saves only the fields that it changed. If two tabs change the same one, the later wins, and
  an edit of a household, a vendor or a payment that another tab has removed is refused.
- The browser asks before it closes a page that has typing, or a plan that couldn't be saved. Escape
  cancels a form without asking.
- A browser that's killed can lose its last minute of changes. The first change after a damaged save
  sets that save aside, where only a programmer can reach it.
- A pasted list's headings may say Kids for children, and any columns headed Address, Email, Phone
  or Notes are skipped, in capitals or not. Any other unknown heading refuses the list, and so does
  a row with no name, even if it has only skipped cells.
- A pasted line that has only one cell and any digit refuses the list, unless Name is its only
  heading. So write `Class of 2012, 0`, and `Jo, 2` for `Jo +1`. Bars separate cells only in a list
  of several lines that use them, so `Cy|2|1` alone is refused too. So is a Shuttle that's unknown.

## The rules that it keeps

The rules are in site/src/rules/, which has no vars or views. contract.stet says whom each vendor
counts and what it's owed, and calls none of the code that's proved against it.

The rules below are **proved**, with two limits:

- They're about the calculations, and not the page around them. Which row a click reaches, what a
  form hands over, and what's drawn or saved aren't proved. REVIEWS.md has bugs that were found
  there.
- They say that an answer is right, and not that there will be one. A calculation stops if its
  numbers are too large for 64 bits. Only moving the plan to a new day is proved never to stop with
  an error.

A vendor is *locked* once their final count is past due, and their *guarantee* is the count that
they were locked at. A *deposit* is non-refundable money that has been paid.

| Rule | Where |
|-|-|
| A vendor counts those who said yes to its event, and the unknowns too in the high total. A bus counts only riders. Nobody is counted for an event that's called off. | vendors.stet, estimate.stet |
| Calling off an event, or putting it back on, changes no bill of another event's vendors. Calling it off and putting it back gives the same plan, if no deadline passes and nothing is edited in between. No other edit, and no passing day, changes what's called off. | promises.stet, plan.stet |
| Calling off an event never raises a bill. A vendor with a guarantee of one guest or more is still owed at least what those guests would cost. Any other is owed just their deposit. | promises.stet |
| Tables and buses come in whole numbers, with room for everyone who's coming or guaranteed, and one fewer wouldn't do. That's how many are billed. | seating.stet |
| Tables or buses count as full, and have a warning, whenever one more guest would need another or the first. They count as having a lone guest just when one guest fewer would free one. | seating.stet, ../words.stet |
| A vendor locks once their deadline's day has ended, and no sooner. The guarantee is their count of those who said yes. If the event is called off then, it's nobody, even once the event is back on. | plan.stet |
| Adding, changing or removing a household or a vendor changes no other household or vendor, and so nobody else's guarantee. Nor does a change of today's date, forward or back, alter a lock. | plan.stet |
| A backup opens with its own households, called-off events, guarantees and payments. A deadline that has passed since it was made locks at the backup's yeses, or at nobody if it has that event called off. | backups.stet |
| The question before opening a backup lists just the locked vendors and their guarantees, now and once it's open. It opens only if those lists are still right, which is checked on every call. | backups.stet |
| A vendor's terms are accepted just when they have a name, a price and any seats that are needed. The event, prices, minimum, service charge, tax and balance's date are taken as given. | vendor_draft.stet |
| Saving a vendor's form locks them just when its date has passed, or they're already locked on that date. The guarantee is what's typed. Left blank, it's the one that they have, or else their count of yeses, which is nobody for a called-off event. | vendor_draft.stet |
| Editing a vendor's other terms leaves their deadline and guarantee alone, however long the form has been open. | vendor_draft.stet |
| A filled-in vendor's form has a warning just when it would keep a guarantee that was for other guests, such as another event's. The warning counts the new guests who said yes. | vendor_draft.stet |
| However many cancel, a locked vendor's bill is at least what their guarantee would cost, with any minimum or flat fee. But a guarantee of nobody adds nothing while its event is called off. | vendors.stet, promises.stet |
| A bill's lines add up, none is negative, and it meets the minimum spend unless its event is called off. Its total has service and tax, and is raised to the deposit if it falls short of that. | vendors.stet |
| For each vendor, low and high, paid plus still to pay, less any refund, is the bill. The Payments tab's three figures come to the total in the same way. Its list has every unpaid payment and balance, by date with the undated last. | schedule.stet, promises.stet |
| Each unpaid payment, by date, comes to its amount or to what's left of the bill. The rest is the balance, which is left out if it's $0 both low and high, and is due on the vendor's date if they have one. A refund is what's paid beyond the bill, and never includes a deposit. | accounts.stet |
| A payment or a balance is overdue just when its day has ended, unless it's $0 both low and high. | accounts.stet |
| No reply, passing day or change of terms alters a payment. Adding, changing or removing one, or paying a balance, changes nothing else in the plan. A new one is refused just when its vendor already has 24 or has been removed. | plan.stet |
| Editing a payment's other fields keeps what's recorded as paid. | payments.stet |
| The saving for a selection, or for one row, equals the change in the total from removing it, both low and high. | promises.stet |
| A selection's lines by vendor add up to its saving, even with flat fees and unaffected vendors left out. Each has the money, and the tables or buses, that removing it frees. None is negative, or cuts into a guarantee or a minimum. | promises.stet, estimate.stet |
| The price of one more guest, and of each one after, is what their yes to that one event would add to the total. | promises.stet |
| Low is never above high. As unknowns reply, low never falls and high never rises. | promises.stet |
| The page checks the date before every save. This rests on Stet's experimental model of a page. | ../app.stet |

The proofs stop there, and these are **only tested**:

- That a vendor's form opens with their saved terms, so that the prices, service and tax that you
  don't touch stay as they were.
- That a balance with no date of its own is due on the wedding day.
- That a backup opens with its own prices, title, date and budget, and under ids that the last plan
  never used. Each step of opening it is proved to keep these, but the whole isn't.
- That the date check reads the device's own day, and that the plan is moved to it ahead of an edit,
  an undo or a redo just after midnight.
- That a lock is saved at once, and that Undo and a form that's left open keep it.
- That the figures follow a lock within a second of midnight. After a laptop wakes, a selection
  should too, but no test can put one to sleep. With nothing ticked, the other figures can then be a
  minute behind, though a change still can't get in ahead of the lock.
- That the ticks outlast any search or filter, that all of them reach the rules, and how many are
  hidden. They're compared with a plain set through every pair of moves, and their saving with the
  change from removing that set.
- That a row keeps its place through each kind of change in the grid, under a search, a filter or a
  sort. That a pressed reply or bus is neither moved nor covered, at five widths from 390 to 1920.
- What the arrows do in each kind of cell, and which words a reply or a bus takes.
- That a backup's question draws its lists and hands them back to the rules, even at midnight or
  when another tab makes a lock, and that the cards and the vendor's form draw their warnings.
- That notices keep clear of the selection, that its panel shows three vendors at 1280x800 and says
  what follows, and that a phone shows names, replies and Adds together.
- The order of rows that tie on a date, the list of paid payments, the count of those overdue, and
  how a bill's lines split service from tax.
- That **Mark paid** offers the right amount, and that a removal or a balance's payment first checks
  what another tab has paid.
- That a phone shows each payment without scrolling sideways, and that **Edit terms** stays in sight.
- That plans and backups from before tax, payments and calling off open with the same totals, and
  with every event on.
- That a card's switch calls off its own event, that Undo and two tabs keep it, that a phone can
  reach it, and that the example's Guests tab fits 1280x800 whatever is called off.
- That each form gives the rules what was typed, and only closes once that's saved.
- That Undo gives no id out twice, and that two tabs' edits to different fields are both kept. They
  aren't after a save has failed, as the limits say.
- How one more guest's price is split between vendors, which tables or buses they need, and the
  reason that's given when a guarantee, a minimum or a deposit covers someone.
- All that's drawn, including which plan, selection and outlook each view gives the rules. Page tests
  read back the figures, warnings, seats and bars, and compare them with answers that were worked
  out by hand.
- Saving, two tabs at once, backups, pasted lists and the CSV.

Totals, savings and their lines are also compared with a slow model that seats one guest at a time,
on generated weddings. So are the payments' rows and their order, with one that walks the calendar.

These are **checked at run time**: a saved plan or a backup is refused if it repeats an id, has a
number out of range or too many places or payments, or has an unlocked deadline before its own date.
An overflow stops the calculation, and never gives a wrong figure. So would a negative amount to pay
or refund, which its type rules out.

## Stet's parts

It uses the look, extra/data_table and its grid, extra/undo, uploads, icons, dialog, toasts, tabs,
menus, tooltips, shortcuts and combobox. The chart and the seats are drawn by hand, since there's no
part for them. It leaves extra/panes, since the grid needs all of its width, and on a narrow screen
the side panel has to move below it. A backup's question is an AlertDialog, since the words of
dialog.confirm can't follow a lock that's made while it waits. The ticks are kept beside the data
table's own, which a search clears. One data table finds and sorts the rows, and a second draws them,
so that they can be held in place.

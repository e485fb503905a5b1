# Guest List Vendor Budget

This page is for planning a wedding. You list who is invited to the rehearsal dinner, the reception
and the brunch, and what each vendor charges. It works out every bill as the replies arrive, and
shows what one more guest really costs, which may be a whole table or bus.

It runs in the browser with no server, and saves there as you go. It's written in Stet, whose pages
are experimental. It has been tried only in Chromium, and touch only in Chromium's emulation.

To start it, you need Stet and Node 22.15 or later. Run this command in the project's folder, and
open http://127.0.0.1:8080.

    stet run --watch

## A first example

A first visit opens on Maya and Theo's wedding, which has a budget of $36,000. Each row of the grid
is a *household*, whose *reply* to each event is yes, no or unknown. The *low total* is the cost if
every unknown says no, and the *high total* is the cost if they all say yes. They begin at $32,239
and $37,339.12.

1. **Change a reply.** In The Mehtas' row, click the "?" under Reception, and it becomes Yes. The
   low total rises to $32,547, since the five of them need another table. Their food and drink fit
   within the vendors' minimum spends. The high total stays at $37,339.12, since it already counted
   them.
2. **Tick the household,** with the box at the start of its row.
3. **Read what they add.** The panel "Added by The Mehtas" gives $308 to the low total and $1,529.24
   to the high total. It warns that they tip Valley Coaches from 2 buses to 3. That bus is $977.50
   of the high figure, the caterer is $452.62, and the bar is $99.12.
4. **Remove them,** with **Remove from the list**. The totals fall by just those amounts, to $32,239
   and $35,809.88, and the wedding is now within its budget.

**Undo** brings them back. To begin your own wedding, choose **New wedding…** from the **Plan**
menu, or press **Start your own**, which is there until your first change.

## Words used here

- The *plan* is the whole wedding, and a *backup* is a file that holds a copy of it.
- An *outlook* is one of the two ways to count the unknowns, low or high. The switch "Price guests
  as if unknowns" chooses the one in which a household or a guest is priced.
- The *selection* is the households that are ticked.
- A vendor's *terms* are their prices and dates. Their *deadline* is the day that their final count
  of guests is due.
- A vendor is *locked* once their deadline's day has ended. Their *guarantee* is the count of guests
  that they were locked at, which you pay for even if fewer come.
- A *payment* is a part of a bill that has its own due date. A *deposit* is a non-refundable payment
  that has been paid.
- The *balance* is what's left of a bill after all its payments, and a *refund* is anything that has
  been paid beyond the bill.
- An event is *called off* while the switch on its card is on. You can put it back on at any time.
- A *notice* is a short message that appears over the page.

## The rest of the page

- In **Guests**, type adults and children under each event as in a spreadsheet, or paste a list.
  Click the bus in a row if that household takes the shuttle.
- In **Vendors**, each vendor serves one event, and charges per head, per table, per bus or a flat
  fee. They may also have a minimum spend, a service charge, tax, a deadline and a balance's date.
- In **One more guest**, a chart prices each of the next 30 guests, and says why.
- In **Payments**, add payments and mark them paid. It shows what's paid, what's still to pay and
  when, and any refunds. A count of what's overdue is beside the tabs.
- The top of the page has Undo (Ctrl+Z), Redo, backups, the budget and a CSV file of the list.

## What is proved, and what is only tested

The page makes three promises, and the calculation behind each is *proved*. That means that Stet has
checked it for every possible wedding, where a *test* tries only some.

1. **Tables and buses come in whole numbers, with room for everyone.** That's proved. The drawing of
   the seats is only tested.
2. **After a vendor's deadline, cancellations never take their bill below what the guarantee would
   cost.** That's proved. That the page reads your device's date, and saves the lock, is only
   tested.
3. **The saving that's shown for a selection equals the change from removing it.** That's proved in
   both outlooks. That your ticks reach the calculation is only tested.

Clicks, typing, saving and all that's drawn are only tested. The rules below say which is which, and
[the limits](#limits-and-what-to-do) say where to take care.

The proofs say that an answer is right, and not that there will be one. A calculation stops, and
never gives a wrong figure, if its numbers are too large for 64 bits or an amount to pay or refund
would be negative. Only moving the plan to a new day is proved never to stop with an error.

## Rules that must always hold

Besides the three promises, these are proved:

- A bill is never less than the vendor's deposits.
- Paid plus still to pay, less any refund, is the bill, for each vendor and for the whole wedding.
- No reply, passing day or change of terms alters a payment, or what's recorded as paid.
- Calling off an event, or putting it back on, changes no bill of another event's vendors. Doing
  both leaves every figure, reply and payment as it was, if no deadline passes and nothing is edited
  in between.

These are only tested:

- What's typed or pasted is recorded as it was given, or refused with a message, apart from the
  limits below. A form closes only once it's saved.
- Clicking again in the same place never changes another household, unless rows have come or gone in
  between. So no row moves or disappears because of a change in the grid, and a reply or a bus
  that's clicked or tapped stays under the pointer, uncovered.

## The other rules, by subject

### Bills

These are proved:

- A vendor counts those who said yes to their event, and the unknowns too in the high total. A bus
  counts only riders. Low is never above high, and as unknowns reply, low never falls and high never
  rises.
- Tables and buses seat everyone who's coming or guaranteed, and one fewer wouldn't do. A child
  takes a seat, a household can be split between tables, and a bus makes one trip.
- They count as full, and have a warning, whenever one more guest would need another or the first.
  They count as having a lone guest just when one guest fewer would free one.
- A bill starts from what the guests use, and is raised to what the guarantee would cost, and then
  to the minimum spend. So children can't stand in for guaranteed adults at a lower price.
- Service is charged on all of that, to the nearest cent. Tax comes next, and is on service too
  unless that's switched off. It's rounded once for each vendor, half a cent up.
- Any shortfall from the deposits is added last, with no service or tax. A bill's lines add up, and
  none is negative.

It's only tested that the lines split service from tax, and that the cards show the warnings.

Money is in dollars, and every figure includes tax and any shortfall from deposits. A price, a
minimum, a payment or the budget can be up to $1,000,000. Tax is from 0 to 100%, with up to three
decimals. The list can have a million places across the three events.

### What guests add

These are proved:

- What one row adds is the same as the saving for selecting it.
- A selection's lines by vendor add up to its saving. Each has the money, and the tables or buses,
  that removing it frees. None is negative, or cuts into a guarantee or a minimum.
- The price of one more guest, and of each one after, is what their yes to that one event would add.

These are only tested:

- That price is split by vendor, with any tables or buses that it needs, and the reason if a
  guarantee, a minimum or a deposit covers the guest. If a deposit covers what the other two leave,
  the deposit is the reason.
- No search or filter changes the ticks. The selection's figures and **Remove from the list** cover
  every ticked household, and the panel says how many are hidden. The box in the grid's heading
  ticks or unticks only the rows shown, and **Clear selection** clears them all.
- A selection's warnings are just for the vendors that count someone in it.

### Deadlines and guarantees

These are proved:

- A vendor locks once their deadline's day has ended, and no sooner, at their count of yeses then.
  No change to a household, another vendor or today's date alters a lock.
- Saving a vendor's terms locks them just when the deadline has passed, or they're already locked on
  that date. So clearing the deadline, or moving it to today or later, lifts the lock.
- The guarantee is then the count that's typed. Left blank, it's the one that they have, or else
  their count of yeses, which is nobody for a called-off event.
- Editing other terms leaves the deadline and guarantee alone, however long the form has been open.
  Another event, or a change to or from buses, keeps a guarantee that was for other guests. A
  filled-in form has a warning just then, which counts the new guests who said yes.
- Terms are accepted just when they have a name, a price and any seats that are needed. The event,
  prices, minimum, service charge, tax and balance's date are taken as given.
- The page checks the date before every save. This rests on Stet's experimental model of a page.

These are only tested:

- The day is the device's own, and a deadline passes even if the page is closed. No edit, undo or
  redo gets in ahead of a lock. It's saved at once, and Undo and a form that's left open keep it.
- A selection's figures follow a lock within a second of midnight. They should after a laptop wakes
  too, though no test can try that. With nothing ticked, the figures can then be a minute behind.
- A vendor's form opens with their saved terms, and shows its warning before you save.

### Events that are called off

These are proved:

- Nobody counts as coming, so a deadline that passes meanwhile locks at nobody.
- No bill rises. A vendor with a guarantee of one guest or more is billed as if everyone had
  canceled, with any flat fee, minimum, service and tax. Any other is owed just their deposits.
- No other edit, and no passing day, changes what's called off.

It's only tested that a card's switch calls off its own event, that Undo and two tabs keep it, and
that the card says what it still costs. The event's numbers and replies stay in the grid, dimmed,
and can still be changed.

### Payments

A payment is above zero, and is either a number of dollars or up to 100% of the whole bill. These
are proved:

- In each outlook, all that's paid comes off the bill first. Unpaid payments follow by date, each at
  its amount or at what's left. The balance is due on the vendor's date, if they have one.
- A refund never includes a deposit, and never reduces what another vendor is owed.
- Every unpaid payment and balance is listed by date, with undated balances last. A row is overdue
  just when its day has ended. One that's $0 in both outlooks never is, and if it's a balance, it's
  left out.
- A balance that's marked paid becomes a refundable payment of the dollars paid. It keeps its date,
  or takes today's if it had none.
- A new payment, even that one, is refused just when its vendor already has 24 or has been removed.
- Adding, changing or removing a payment changes nothing else in the plan, and editing its other
  fields keeps what's recorded as paid.

These are only tested:

- A balance with no date of its own is due on the wedding day, and the count of overdue rows is
  right.
- Rows on the same date go by vendor, and then come off the bill in the order entered, with the
  balance last. Paid payments are listed by their due dates, since the day on which one was paid
  isn't recorded.
- **Mark paid** offers the row's amount in the chosen outlook. It starts blank if that's $0 or over
  $1,000,000, since neither can be recorded.
- The question before removing a vendor or a payment says what's been paid. If another tab changes
  what that vendor has been paid meanwhile, the removal is refused, and has to be asked for again.
  Marking a balance paid then takes a second press, so that two tabs don't record the same money.

### Saving, backups and two browser tabs

These are proved:

- Adding, changing or removing a household or a vendor changes no other.
- A backup opens with its own households, called-off events, guarantees and payments. A deadline
  that has passed since it was made locks at its own yeses, or at nobody if it has that event called
  off.
- The question that comes first lists just the guarantees that stand now, and those that will once
  it's open. It opens only if those lists are still right, which is checked on every call.

These are only tested:

- If the lists have changed, even at midnight or in another tab, **Open** shows the new ones and has
  to be pressed again.
- A backup keeps its prices, title, date and budget. Older plans and backups, from before tax,
  payments and calling off, open with the same totals and with every event on.
- An edit saves only the fields that it changed. An edit of a household, a vendor or a payment that
  another tab has removed is refused. Neither a backup nor Undo gives one record's id to another.
- Undo stops at midnight, since going back past a deadline would change its guarantee. It also stops
  at a reload, or at another tab's change.
- The browser asks before it closes a page that has typing, or a plan that couldn't be saved. Escape
  cancels a form without asking.

A saved plan or a backup is checked as it's read. It's refused if it repeats an id, has a number out
of range or too many places or payments, or has an unlocked deadline before its own date.

### Typing and pasting

These are only tested, as is the CSV file:

- After you type over a cell, an arrow keeps what was typed and moves one cell, or stays at the
  edge. It refuses what Enter would. In a cell that's opened by Enter, F2 or a double click, the
  arrows move the caret or the choice.
- A reply's cell takes yes, y, no, n, unknown, u and ?, typed or pasted, in capitals or not. A bus's
  cell takes the first four. Anything else is refused, and an emptied cell is unknown, or no bus.
  **Paste a list** takes the same words, except for u.
- A list's headings may say Kids for children, and columns headed Address, Email, Phone or Notes are
  skipped, in capitals or not. Any other unknown heading refuses the list. So does a row with no
  name, even if it has only skipped cells.
- A line that has only one cell and any digit refuses the list, unless Name is the only heading. So
  write `Class of 2012, 0`, and `Jo, 2` for `Jo +1`. Bars separate cells only in a list of several
  lines that use them, so `Cy|2|1` alone is refused too.

### Where things are on the screen

These are only tested, in windows from 390 to 1920 pixels wide:

- After a change in the grid, the figures follow at once, but the rows wait until the search, a
  filter or the sort next changes. Until then, a row that no longer matches counts as shown.
- When what's above the grid changes height, the page scrolls to match, or leaves a gap at its top
  until you go to another of its tabs. A half-hidden cell that's pressed stays where it is.
- While there's a selection, notices move clear of it, to the left, or in a narrow window to the
  top.
- In the selection's panel, any warnings after the first two follow the vendors. It says how many of
  each are out of sight below, and pressing that scrolls on.
- At 1280x800, that panel shows three vendors, **Edit terms** stays in sight, and the example's
  Guests tab fits whatever is called off.
- On a phone, which is any window under 672 pixels wide, the grid has each household's name, its
  reply to the event that you choose, and what it adds across all three. **All columns** brings back
  the whole grid, which scrolls sideways. Payments and the events' switches fit without that.

## Limits, and what to do

### In the guest list

- **Two ditto marks (`"`) in a pasted list hide the rows between them.** Write those cells out or
  empty them, and check the form's count of households before you add them.
- **Repeats and a total row in a pasted list count as households.** Take them out first.
- **Delete clears the current cell, even if it's out of sight and another household is ticked.** Use
  **Remove from the list** for a household, and Undo if a cell was cleared.
- **A Shift-click changes a reply.** Select a block with Shift and the arrows instead.
- **Households that are added, removed or brought back move the rows below them at once,** whether
  that's by you, by Undo or by another tab. Check the name before you click again.

### With vendors and payments

- **A guest who says yes after a deadline is charged for, but doesn't raise the guarantee.** So they
  seem to cancel for free. If you've given the vendor the higher count, type it in their terms.
- **A lock that a wrong clock made stays when the device's date goes back.** Clear the deadline, or
  move it.
- **A blank child's price copies the adult's only once.** When the adult's changes, change both.
- **Paying part of a payment moves the rest to the balance, where it's no longer overdue.** Add a
  payment for the rest, with the first one's date.

### With events that are called off

- **A deadline that passes while its event is called off locks at nobody,** and that stands once the
  event is back on. Put the event back on before its deadlines, or type the count that the vendor is
  then given.
- **Calling off may save nothing with a locked vendor, or one who has a deposit.** If they let the
  couple off, clear their deadline, or make the payment refundable.
- **Calling off can bring an overdue non-refundable payment to $0.** Ask the vendor whether it's
  still owed. If you pay it, mark it paid and type the amount.
- **The Waiting filter includes replies to a called-off event.** They're dimmed, and needn't be
  chased.

### With saving, backups and two tabs

- **After a failed save, that tab's next change overwrites what other tabs have saved.** Save a
  backup from it, and reload it before you change anything more. Then enter again what wasn't saved.
- **Opening a backup loses the payments recorded since, and its question doesn't list them.** Note
  them first, and enter them again. Or press Undo straight away.
- **If two tabs change the same field, the later wins without a word,** even for the amount that was
  paid. Record each payment in just one tab, and use **Correct** if its amount is wrong.
- **A typed guarantee is dropped if another tab clears its deadline.** Edit a vendor in one tab at a
  time. If it happens, enter the date and the count again.
- **A browser that's killed can lose its last minute of changes.** Check your last entries
  afterward.
- **The first change after a damaged save sets that save aside,** where only a programmer can reach
  it. Save backups as you go, and open the latest.

## For programmers

    stet test       # runs the tests, and needs Chromium
    stet prove      # checks the proofs
    stet release    # writes the site to site/dist

The code is in site/src/, with each file's tests beside it and their shared steps in helpers.tests
and rules/helpers.tests. app.stet is the page, wedding.stet holds and saves the plan, views/ draws
it, and rules/ has the calculations, with no vars or views.

| Subject | Where it's proved, in rules/ |
|-|-|
| Bills | vendors.stet, estimate.stet, seating.stet, promises.stet and ../words.stet |
| What guests add | promises.stet and estimate.stet |
| Deadlines and guarantees | plan.stet, vendors.stet, vendor_draft.stet and ../app.stet |
| Events that are called off | promises.stet, vendors.stet and plan.stet |
| Payments | accounts.stet, schedule.stet, promises.stet, plan.stet and payments.stet |
| Saving and backups | plan.stet and backups.stet |

No proof says which plan, selection or outlook a view gives the rules. The page's tests read back
its figures, warnings, seats and bars, and compare them with answers that were worked out by hand.

rules/contract.stet says whom each vendor counts and what they're owed, and calls none of the code
that's proved against it. Two slow models check that code on generated weddings too. The one in
rules/estimate.tests seats one guest at a time, for totals, savings and their lines. The one in
rules/schedule.tests walks the calendar, for the payments' rows and their order. The contract, the
spec functions and the models repeat the code on purpose, so keep them apart from it.

The page uses Stet's look, extra/data_table and its grid, extra/undo, uploads, icons, dialog,
toasts, tabs, menus, tooltips, shortcuts and combobox. It departs from Stet's parts in these places:

- The chart and the seats are drawn by hand, since there's no part for them.
- It leaves extra/panes, since the grid needs all of its width, and on a narrow screen the side
  panel has to move below it.
- A backup's question is an AlertDialog, since the words of dialog.confirm can't follow a lock
  that's made while it waits.
- views/ticks.stet keeps the ticks beside the data table's own, which a search clears.
- views/shown_rows.stet has one data table to find and sort the rows, and a second to draw them, so
  that they can be held in place.

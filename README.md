# Guest List Vendor Budget

A wedding's guest list that drives every vendor's bill through its minimums and steps, and shows
what one more guest really costs. It runs in the browser with no server, and saves there as you go.
It's written in Stet, whose pages are experimental, and it has been tried only in Chromium.

    stet run --watch    # serves it, and needs Node 22.15 or later
    stet test           # the page tests need Chromium
    stet prove
    stet release        # writes the site to site/dist

## Open questions

- **Should calling off an event release a guarantee or a deposit?** Its vendors are meant to cost
  nothing, but the brief says that cancellations never take a bill below the guaranteed count, and
  non-refundable money is spent. Those two rules win, so the example's rehearsal dinner still costs
  $2,352 when it's called off. If a vendor lets the couple off, clear the date of their final count,
  or make the payment refundable.
- **What's guaranteed if a deadline passes while its event is called off?** Nobody is, since nobody
  was coming. That stands once the event is back on, so type the count that the vendor is then given.

## Using it

It opens on an example, which **Start your own** replaces. The low total is the cost if every
unknown says no, and the high total if they all say yes. A switch chooses which of the two a
household or a guest is priced against.

- **Guests.** Type adults and children under each event as in a spreadsheet, or paste a list. Click
  a reply to change it, and the bus for a household that takes the shuttle. Tick households to see
  what they add at each vendor, and which tables or buses they trigger.
- **Vendors.** Each serves one event, and charges per head, per table, per bus or a flat fee. It may
  have a minimum spend, a service charge, tax, and dates when the final count and balance are due.
- **Payments.** Add a vendor's deposits and other payments, and mark them paid. The tab shows what's
  paid, what's still to pay and when, and any refunds. What's overdue is counted beside the tabs.
- **One more guest.** A chart prices each of the next 30 guests, and says why.
- **Called off.** The switch on an event's card takes it out of every figure, until it's switched
  back. Its numbers and replies stay in the grid, dimmed, and can still be changed.

At the top are Undo (Ctrl+Z), backups, the budget and a CSV of the list.

## Rules that the brief doesn't give

- **The guaranteed count is those who had said yes when the deadline's day ended,** by the device's
  clock, even if the page was closed, unless you type another in the vendor's terms. A guest who's
  added later is charged for, but doesn't raise it. If you've given the vendor a higher number, type
  that.
- Clearing the date, or moving it to today or later, lifts the lock. The device's date going back
  doesn't, so a lock that a wrong clock made stays until its date is cleared or moved.
- A locked vendor keeps their guarantee when their event or way of charging changes. Where that
  changes whom they count, as another event does, or a change to or from buses, the form says before
  saving that the guarantee was for other guests, and how many of the new ones have said yes.
- **Nobody counts as coming to an event that's called off,** and its vendors charge no flat fee,
  minimum, service or tax. But one who's locked at one guest or more is billed as if everyone had
  canceled, with all of those, and paid non-refundable money stays spent. The card says what's left.
- A deadline still locks while its event is called off, at nobody, unless you type another count.
- **Calling off an event changes no bill of another event's vendors, and putting it straight back on
  leaves every figure, reply and payment as it was.**
- A guarantee is a floor on the charge, so children can't stand in for adults at a lower price.
- The minimum applies before service. Service is charged on all of it, to the nearest cent.
- Tax is from 0 to 100%, with up to three decimals. It's charged after the guarantee and the minimum,
  and on service unless that's switched off. It's rounded once for each vendor, half a cent up.
- **A bill is never less than the vendor's paid non-refundable payments.** Any shortfall is its last
  line, with no service or tax. Every figure includes tax and this floor. If a deposit covers what a
  guarantee or a minimum leaves of a guest's price, the deposit is the reason that's given.
- A vendor has up to 24 payments. Each has a due date, and is above zero: dollars, or up to 100% of
  the whole bill. **No reply, passing day or change of terms alters what's recorded as paid.**
- In each outlook, all that's paid comes off the bill first. Unpaid payments follow by date, ties in
  the order entered, each at its amount or what's left. The rest is the balance, due on the date in
  the vendor's terms, or else the wedding's. Anything paid beyond the bill is a refund, which never
  reduces what another vendor is owed. So **paid plus still to pay, less any refund, is the bill.**
- What's still to pay is listed by date, then by vendor, with a balance after that vendor's payments,
  and undated balances last. A row is overdue once its day has ended. One that's $0 in both outlooks
  never is, and if it's a balance, it's left out.
- **Mark paid** offers the row's amount in the chosen outlook. It starts blank if that's $0 or over
  the limit, since neither can be recorded.
- A balance that's marked paid becomes a refundable payment of the dollars paid. It keeps its date,
  or takes today's if it had none. It counts as one of the 24, so a vendor who has 24 refuses it.
- The question before removing a vendor or a payment says what's been paid. If another tab changes
  what that vendor has been paid meanwhile, the removal is refused, and has to be asked for again.
  Marking a balance paid then takes a second press, so that two tabs don't both record the same money.
- Paid payments are listed by their due dates. The day on which one was paid isn't recorded.
- A child takes a seat, a household can be split between tables, and a bus makes one trip.
- An event's card warns whenever one more guest would need another table or bus, or the first. A
  selection's warnings are just for the vendors that count someone in it.
- No search or filter changes the ticks. The selection's figures and **Remove from the list** cover
  every ticked household, and the panel says how many are hidden. The box in the grid's heading ticks
  or unticks only the rows that match, and **Clear selection** clears them all.
- While there's a selection, notices move clear of it: to the left, or in a narrow window the top.
- The selection's panel says how many vendors and warnings are out of sight below, and pressing that
  scrolls on. Any warnings after the first two follow the vendors.
- On a phone, which is any window under 672 pixels wide, the grid has each household's name, its
  reply to the event that you choose, and what it adds across all three. **All columns** brings back
  the whole grid, which scrolls sideways.
- Undo stops at midnight, since going back past a deadline would change its guarantee. It also stops
  at a reload, or at another tab's change.
- A backup opens with its own counts, so one from before a deadline locks at its own yeses. The
  question that comes first lists any guarantees that stand now, and any that will once it's open.
  If they've changed since they were drawn, **Open** shows the new ones and has to be pressed again.
- Money is in dollars. A price, a minimum, a payment or the budget can be up to $1,000,000. The list
  can have a million places across the three events.
- An edit saves only the fields that it changed. If two tabs change the same one, the later wins, and
  an edit of a household, a vendor or a payment that another tab has removed is refused.
- The browser asks before it closes a page that has typing, or a plan that couldn't be saved. Escape
  cancels a form without asking.
- A browser that's killed can lose its last minute of changes. The first change after a damaged save
  sets that save aside, where only a programmer can reach it.
- A pasted list's headings may say Kids for children, and any columns headed Address, Email, Phone
  or Notes are skipped, in capitals or not. Any other unknown heading refuses the list, and so does
  a row with no name, even if it has only skipped cells.
- A pasted line that has a number and only one cell is refused, so write `Class of 2012, 0`.

## The rules that it keeps

The rules are in site/src/rules/, which has no vars or views. contract.stet says whom each vendor
counts and what it's owed, and calls none of the code that's proved against it.

These are **proved**, for every calculation that finishes. One wouldn't with numbers too large for
64 bits. A change of date is proved never to panic, and that the rest finish is only tested.

| Rule | Where |
|-|-|
| A vendor counts those who said yes to its event, and the unknowns too in the high total. A bus counts only riders. Nobody is counted for an event that's called off. | vendors.stet, estimate.stet |
| Calling off an event, or putting it back on, changes no bill of another event's vendors. Calling it off and putting it straight back gives the same plan. No other edit, and no passing day, changes what's called off. | promises.stet, plan.stet |
| Calling off an event never raises a bill. A vendor who's locked at one guest or more is still owed at least what they'd cost, and any other is owed just their paid non-refundable payments. | promises.stet |
| Tables and buses come in whole numbers, with room for everyone who's coming or guaranteed, and one fewer wouldn't do. They're the ones that are billed. | seating.stet |
| Tables or buses count as full just when one more guest would need another, the first included, and there's then a warning to give. One has a lone guest just when one guest fewer would free it. | seating.stet, ../words.stet |
| A deadline locks once the plan's date is past it, and no sooner, at the vendor's count of those who said yes, or at nobody if its event is called off. | plan.stet |
| Adding, changing or removing a household or a vendor changes no other household or vendor, and so nobody else's guarantee. A change of date, either way, leaves a lock as it is. | plan.stet |
| A backup opens with the same households, vendors, details and called-off events, under ids that the last plan never used. | plan.stet |
| A backup keeps its own guarantees and payments, and a deadline of its that has since passed locks at its own yeses, or at nobody if it has that event called off. | backups.stet |
| A backup's two lists have every locked vendor with their guarantee, and no others, in the plan that's replaced and in the one that opens. It opens just when the lists that were shown are still those, which is checked on every call. | backups.stet |
| A vendor's terms are accepted just when they have a name, a price and any seats that are needed. The event, prices, minimum, service charge, tax and balance's date are the ones that were given. | vendor_draft.stet |
| A vendor's form locks just when its date has passed, or is the one that's already locked. The guarantee is what's typed, or else the one that stands, or else the vendor's count of those who said yes, which is nobody for a called-off event. Editing only the other terms changes neither, however long the form has been open. | vendor_draft.stet |
| A vendor's form that's filled in has a note to give just when it would keep a guarantee for other guests. Its count is those of the new ones who said yes. | vendor_draft.stet |
| However many cancel, a locked vendor's bill is at least what the guaranteed count would cost. Only a guarantee of nobody, at a called-off event, doesn't keep a minimum or a flat fee. | vendors.stet, promises.stet |
| A bill's lines add up, none is negative, and it meets the minimum spend unless its event is called off. Its total has the tax, and is raised to the paid non-refundable payments just when it falls short of them. The totals, savings and prices below all rest on it. | vendors.stet |
| For each vendor, low and high, paid plus still to pay, less any refund, is the bill. The list has just those payments and balances, by date with the undated last. The Payments tab's three figures come to the total in the same way. | schedule.stet, promises.stet |
| Each unpaid payment, by date, comes to its amount or to what's left. Any balance is the rest, on the vendor's date or else the wedding's, and is never $0 in both outlooks. A refund is what's paid beyond the bill, and never more than the refundable money. | accounts.stet |
| A row is overdue just when its day has ended and it isn't $0 in both outlooks. | accounts.stet |
| No reply, change of date or saving of terms changes a payment. Adding, changing or removing one, or paying a balance, changes nothing else in the plan. A new one is refused just when its vendor has 24 or has gone. | plan.stet |
| An edit of a payment's other fields keeps what's recorded as paid. | payments.stet |
| The saving that's worked out for a selection, or for one row, equals the change in the total from removing it, both low and high. | promises.stet |
| A selection's lines by vendor add up to its saving. Each has the money, and the tables or buses, that removing it frees. None is negative, or cuts into a guarantee or a minimum. | promises.stet |
| Leaving out flat fees, and vendors that don't serve the guests, doesn't change what the lines add up to. | estimate.stet |
| The price of one more guest, and of each one after, is what putting them on the list would add to the total. | promises.stet |
| Low is never above high. As unknowns reply, low never falls and high never rises. | promises.stet |
| No handler or task saves the plan without first calling the date check. This rests on Stet's experimental model of a page. | ../app.stet |

The proofs stop there, and these are **only tested**:

- That the date check reads the device's own day, and that the plan is moved to it ahead of an edit,
  an undo or a redo just after midnight.
- That a lock is saved at once, and that Undo and a form that's left open keep it.
- That the figures follow a lock within a second of midnight. After a laptop wakes, a selection
  should too, but no test can put one to sleep. With nothing ticked, the other figures can then be a
  minute behind, though a change still can't get in ahead of the lock.
- That the ticks outlast any search or filter, that all of them reach the rules, and how many are
  hidden. They're compared with a plain set through every pair of moves, and their saving with the
  change from removing that set.
- That a backup's question draws its lists and hands them back to the rules, even at midnight or
  when another tab makes a lock, and that the cards and the vendor's form draw their warnings.
- That notices keep clear of the selection, that its panel shows three vendors at 1280x800 and says
  what follows, and that a phone shows names, replies and Adds together.
- The order of rows that tie on a date, the list of paid payments, the count of those overdue, and
  how a bill's lines split service from tax.
- That **Mark paid** offers the right amount, and that a removal or a balance's payment first checks
  what another tab has paid.
- That a phone shows each payment without scrolling sideways, and that **Edit terms** stays in sight.
- That plans and backups from before tax, payments and calling off open with the same totals, and
  with every event on.
- That a card's switch calls off its own event, that Undo and two tabs keep it, that a phone can
  reach it, and that the example's Guests tab fits 1280x800 whatever is called off.
- That each form gives the rules what was typed, and only closes once that's saved.
- That two tabs' edits to different fields are both kept, and that Undo gives no id out twice.
- How one more guest's price is split between vendors, which tables or buses they need, and the
  reason that's given when a guarantee, a minimum or a deposit covers someone.
- All that's drawn, including which plan, selection and outlook each view gives the rules. Page tests
  read back the figures, warnings, seats and bars, and compare them with answers that were worked
  out by hand.
- Saving, two tabs at once, backups, pasted lists and the CSV.

Totals, savings and their lines are also compared with a slow model that seats one guest at a time,
on generated weddings. So are the payments' rows and their order, with one that walks the calendar.

These are **checked at run time**: a saved plan or a backup is refused if it repeats an id, has a
number out of range or too many places or payments, or has an unlocked deadline before its own date.
An overflow stops the calculation, and never gives a wrong figure. So would a negative amount to pay
or refund, which its type rules out.

## Stet's parts

It uses the look, extra/data_table and its grid, extra/undo, uploads, icons, dialog, toasts, tabs,
menus, tooltips, shortcuts and combobox. The chart and the seats are drawn by hand, since there's no
part for them. It leaves extra/panes, since the grid needs all of its width, and on a narrow screen
the side panel has to move below it. A backup's question is an AlertDialog, since the words of
dialog.confirm can't follow a lock that's made while it waits. The ticks are kept beside the data
table's own, which a search clears.

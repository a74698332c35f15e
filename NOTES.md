# Notes

## Rules that always hold
1. A booking is accepted only if every part is free from pickup through washing. So is whatever a change adds to one, and so is one whose cancellation is undone. There are just two exceptions, both the manager's: a new day for an overdue loan, and a count's day for what's still to come.
2. A refusal reserves nothing, even when two people ask at once.
3. Every piece owned is counted as exactly one of shelved, out, washing, broken or missing. The number owned changes only when pieces are bought or given up.
4. The pieces counted as out are those on loans, and the pieces counted as washing are those in the wash. A booking has pieces out only while it's out itself.
5. Nothing that was out, broken or missing gets back to the shelf without passing through washing. Only new pieces go straight there.
6. No piece is allotted to two bookings at once. A booking is handed over on one of its own days, with exactly the share that its page shows.
7. No booking goes without a whole set for the sake of a waiting booking's loose pieces, or without a piece that's left over on all its days.
8. A booking goes last in turn, and so is the first to be short, when it's made or brought back, and whenever it adds a day or a piece before it's handed over. That costs the whole booking its turn, whoever makes the change, and even if the manager had put it first. The form warns of this. A cut keeps its turn.
9. No change of time zone brings back a lapsed booking. So one that would take today's date back is refused while any booking is out or booked, and the manager is told to try again when both zones have the same date.
10. A caterer sees only their own bookings, clients and losses. Of the others' bookings, they see only how much is left.
11. A caterer can make, change, cancel and bring back only their own bookings. Nobody else but the manager can bring one back.
12. The manager sees every booking. Only she changes the stock and the catalog, hands over, counts pieces in, and decides who is served first.
13. A visitor sees nothing but the sign-in form, and can only join by a manager's invitation.
14. For each booking and part, what was handed over equals what's still out, back sound, broken and missing. No piece is counted in twice, even by two managers at once.
15. Undoing a cancellation never makes a second booking or reserves its pieces twice, even when two people press at once.
16. No line of a booking's history or a part's is lost or rewritten.
17. While a dialog is open, printing gives that dialog alone, whether by the handover's Print or the browser's own command. So a printed handover has nothing of any other booking in it, seen or unseen. It has no buttons, and has its own title.
18. Disabling or demoting a manager deletes her waiting invitations in the same step, whatever their role. Their links never work again, and their addresses can be invited afresh. An invitation is that of whoever last sent it, even if its role is changed or its link is asked for again as a forgotten password. Someone who is only invited isn't yet a manager, so disabling or demoting them deletes none.
19. Enter never saves a form from "Add a set", "Add a part" or a field of a count, though it does from any other field. In the first two it adds the highlighted choice. With none, it does nothing, and what was typed stays. An empty one highlights nothing until an arrow is pressed.

## Other rules
### Days and washing
- Time is counted in whole days, in the storeroom's time zone. That's UTC until the manager sets hers at the desk.
- Each part takes 1 to 14 days to wash. With 1, a piece that's back on Saturday is free on Sunday.
- Washing ends when the manager shelves the load, which she can do early. It can be booked from the day that it's due, but can't go out until it's shelved. A load that's late is expected tomorrow.
- A new washing time applies at once to every open booking, even if that leaves one short. Loads that are already in the wash keep their day.
- A cell of the grid is what can be picked up and returned that day, leaving time to wash it. So linen can show 0 on a day when it's on the shelf.
- On a 390 × 800 phone, the grid gets at least half of the height, even under a shortage notice, unless several sets are selected. On a phone, that notice is cut to two lines, and links to the rest.

### Bookings
- A piece is free unless it's broken, missing, in the wash or held by another booking. A booking that waits to be collected holds all that it asked for, even if it's short.
- A booking goes from booked to canceled, or to out and then returned, and stays with its caterer. Nothing about it changes while it's canceled, or once it's returned.
- One account is one caterer. The manager can book for a caterer who can sign in, and the booking and its client are then that caterer's.
- A pickup is at most two years ahead, and a return at most 30 days after the pickup, or after today if that's later. A booking has up to 40 different sets, and a set up to 20 different parts.
- A booking, a change or an undoing that's refused for lack of pieces names the scarcest of the parts that are lacking: the one whose number free is the smallest fraction of its number needed. A tie goes to the first in the alphabet, whatever its case or accents. The form lists every part that's lacking.
- A change is only checked for what it adds, so a short booking can always be cut. The form warns if there still wouldn't be enough to go round.
- A booking keeps each set's contents as they were when that set was added to it. Raising the number books them all with the parts that the catalog now lists. A retired set stays in the bookings that have it, even if they move to other days.
- A booking that isn't collected by its return day has lapsed. It lets go of its pieces, and stays listed until it's changed or canceled.
- A cancellation can be undone by the booking's caterer or the manager, whichever of them canceled it, any number of times. It's then the same booking, with its days, sets, client and note. Its sets keep their parts, even if the catalog has changed or retired them. Its history gains one line, which says who undid it.
- Undoing works through the return day, and the button is then gone. Once the pickup day has passed, the pieces only have to be free from today. It's also refused if the booking isn't canceled, if its caterer's account is disabled, or if its days or sets aren't those that the page showed.

### Shortages
- Pieces are shared out in two rounds, among the bookings that wait to be collected. Those that have gone out are never shared again.
  1. Each booking in turn gets as many whole sets as the remaining pieces make, taking its sets in the order that it lists them. Every part has to be there from pickup through its own washing.
  2. Each booking in turn then gets the pieces that it still lacks, as far as any remain for its days.
- A shortage shows on the screens of the manager and of the caterer who is short. No mail is sent about it. While the booking waits, its page and its entry on the desk name the pieces that it lacks, and each set that it gets too few of, as "14 of 18 × Chafing dish". The manager can put it first, change it, cancel it, or hand over what there is.
- Before she puts a booking first, she sees the pieces that each booking would gain or lose, and its whole sets before and after if their number would change. Each change has its own line. Another booking may gain too. Only one that loses something has that noted in its history.

### Loans and losses
- Once a booking is out, only its return day, client and note can change. Only the pieces that are still out have to be free for a later day. Once it's overdue, only the manager can change that day.
- An overdue loan is expected as many days after today as it's late, so one that's a day late is expected tomorrow. It holds what's still out through that day and each part's washing. Its page and the desk show it as overdue, with that day.
- A count says, for each part that's still out, how many are back, how many of those are broken, and how many are still to come. The rest are missing. What's back sound goes to the wash at once.
- If anything is still to come, the count gives one day for it, from today to 30 days ahead. That becomes the return day, and the booking stays out with only those pieces, which the desk names. It can be counted any number of times, and is returned once nothing is out.
- A count is never refused for leaving others short. It's refused if it covers more than is out, leaves everything still to come, or was begun before another count of that booking was saved. The manager then has to open it afresh.
- On the page of a booking that's out or returned, the manager can record its missing pieces as turned up, one part at a time, and how many of those are broken. The others go to the wash. That's refused for more than the booking or the stock has missing, or if the booking's figures have changed since she opened the form.
- Losses total the broken and the missing pieces by caterer and part, for the bookings that were picked up between two days, both included, whether they're out or returned. They go by the pickup day that a booking shows, even if it was collected later. They follow the bookings' figures, so a piece that turns up sound is no longer a loss. They start with the twelve months that end today, such as 11 March to 10 March.

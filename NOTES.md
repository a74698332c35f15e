# Notes

## Open questions
- **What should the manager do if two zones never have the same date?** Those that are 24 hours or more apart never do, such as Kiritimati and Honolulu. She's told to wait all the same. She can get there in two steps, by way of a zone in between, though the desk only offers the zone that her device is on.

## Rules that always hold
1. A booking is accepted only if every part is free from pickup through washing. So is whatever a change adds to one.
2. A refusal reserves nothing, even when two people ask at once.
3. Every piece owned is counted as exactly one of shelved, out, washing, broken or missing. The number owned changes only when pieces are bought or given up.
4. The pieces counted as out are those on loans, and the pieces counted as washing are those in the wash. A booking has pieces out only while it's out itself.
5. Nothing that was out, broken or missing gets back to the shelf without passing through washing.
6. No piece is allotted to two bookings at once, and a booking is handed exactly the share that its page shows.
7. No booking goes without a whole set for the sake of a waiting booking's loose pieces, or without a piece that's left over on all its days.
8. A booking goes last in turn when it's made, and whenever it adds a day or a piece before it's handed over.
9. No change of time zone brings back a lapsed booking.
10. A caterer sees only their own bookings and clients. Of the others' bookings, they see only how much is left.
11. A caterer can make, change and cancel only their own bookings.
12. The manager sees every booking. Only she changes the stock and the catalog, hands over, counts returns, and decides who is served first.
13. A visitor sees nothing but the sign-in form.

## Other rules
- Time is counted in whole days, in the storeroom's time zone. That's UTC until the manager sets hers at the desk.
- A change of zone is refused if it would take today's date back while any booking is out or booked, even a lapsed one. She's told to try again when both zones have the same date.
- Each part takes 1 to 14 days to wash. With 1, a piece that's back on Saturday is free on Sunday.
- Washing ends when the manager shelves the load, which she can do early. It can be booked from the day that it's due, but can't go out until it's shelved. A load that's late is expected tomorrow.
- A new washing time applies at once to every open booking, even if that leaves one short. Loads that are already in the wash keep their day.
- A cell of the grid is what can be picked up and returned that day, leaving time to wash it. So linen can show 0 on a day when it's on the shelf.
- A pickup is at most two years ahead, and a return at most 30 days after the pickup, or after today if that's later. A booking has up to 40 different sets, and a set up to 20 different parts.
- A change is only checked for what it adds, so a short booking can always be cut. A cut keeps its turn. The manager can't overbook either, though she can give an overdue loan a day that leaves others short. The form warns if there still wouldn't be enough to go round.
- A booking keeps each set's contents as they were when that set was added to it. Raising the number books them all with the parts that the catalog now lists. A retired set stays in the bookings that have it, even if they move to other days.
- Whoever last booked, or last added a day or a piece, is short first. Adding costs the whole booking its turn, whoever makes the change, and even if the manager had put it first. The form warns of this.
- Pieces are shared out in two rounds, among the bookings that wait to be collected. Those that have gone out are never shared again.
  1. Each booking in turn gets as many whole sets as the remaining pieces make, taking its sets in the order that it lists them. Every part has to be there from pickup through its own washing.
  2. Each booking in turn then gets the pieces that it still lacks, as far as any remain for its days.
- While a short booking waits, its page and its entry on the desk name the pieces that it lacks, and each set that it gets too few of, as "14 of 18 × Chafing dish". The manager can put it first, change it, cancel it, or hand over what there is.
- Before she puts a booking first, she sees the pieces that each booking would gain or lose, and its whole sets before and after if their number would change. Another booking may gain too. Only one that loses something has that noted in its history.
- A booking is handed over on one of its own days, with its share from both rounds.
- Once it's out, only its return day, client and note can change. Once it's overdue, only the manager can change that day.
- An overdue loan holds its pieces on every day, until they're back or the manager gives it a new return day.
- A booking that isn't collected by its return day has lapsed. It lets go of its pieces, and stays listed until it's changed or canceled.
- A return is counted once. Whatever isn't back is missing. If it turns up, the manager records it as found on the part's page, and the booking keeps the count that was made.
- Pieces that are found or repaired go through the wash. New ones go straight to the shelf.
- Joining is by the manager's invitation, and one account is one caterer.
- There's no limit on what one caterer may book. A disabled account's bookings stay until the manager cancels them.
- The manager can book for a caterer. The booking and its client are then that caterer's.
- A shortage shows on the screens of the manager and of the caterer who is short. No mail is sent about it.

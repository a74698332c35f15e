# Notes

## Open questions
The brief is silent on these. Each says what the app does until the owner decides.

- **Who is short before the manager has decided?** Whoever last booked, or last added to a booking. She can put any booking first, change it, cancel it, or hand over what there is.
- **Should a booking that adds a day or a piece lose its turn for everything?** It does, even if the manager had put it first, or made the change herself. Otherwise any old booking would be a way to get ahead of those who asked first. The form warns of this, and suggests a second booking for the extra. The alternative is a turn for each addition, which is fairer to early bookers and harder to explain.
- **Should a short booking keep pieces that make no whole set?** It does, since each part is shared out by itself. With 8 lids left, a booking for 18 chafing dishes still gets up to 18 frames, and a later soup station may get none. The manager can cut the first or put the second first. The alternative is to give each booking whole sets only.
- **Is there a limit on what one caterer may book?** No. One account can reserve everything for two years. Disabling it leaves its bookings in place, and the manager cancels them one at a time.
- **Should the time zone be changeable while there are bookings?** It is, at once. If that takes the date back a day, a booking that had just lapsed holds its pieces again, and whoever booked them meanwhile shows as short. The alternative is to refuse at the hours when the two zones' dates differ.
- **Can pieces on an overdue loan be promised to someone else?** No, not for any day, until they're back or the manager gives the loan a new return day.
- **Does washing end by itself?** No. A load can be booked from the day that it's due, but can't go out until the manager has shelved it. A load that's late is expected tomorrow.
- **Can anyone sign up?** No. The manager invites each caterer, since a stranger could otherwise reserve the whole storeroom. One account is one caterer.

## Rules that always hold
1. A booking is accepted only if every part is free from pickup through washing. So is whatever a change adds to one.
2. A refusal reserves nothing, even when two people ask at once.
3. Every piece owned is counted as exactly one of shelved, out, washing, broken or missing. The number owned changes only when pieces are bought or given up.
4. The pieces counted as out are those on loans, and the pieces counted as washing are those in the wash. A booking has pieces out only while it's out itself.
5. Nothing that was out, broken or missing gets back to the shelf without passing through washing.
6. When there's too little to go round, no piece is allotted to two bookings at once. A booking goes last in turn when it's made, and whenever it adds a day or a piece before it's handed over.
7. A caterer sees only their own bookings and clients. Of the others' bookings, they see only how much is left.
8. A caterer can make, change and cancel only their own bookings.
9. The manager sees every booking. Only she changes the stock and the catalog, hands over, counts returns, and decides who is served first.
10. A visitor sees nothing but the sign-in form.

## Other rules
- Time is counted in whole days, in the storeroom's time zone. That's UTC until the manager sets hers at the desk.
- Each part takes 1 to 14 days to wash. With 1, a piece that's back on Saturday is free on Sunday. The manager can shelve a load early.
- A new washing time applies at once to every open booking, even if that leaves one short. Loads that are already in the wash keep their day.
- A cell of the grid is what can be picked up and returned that day, leaving time to wash it. So linen can show 0 on a day when it's on the shelf.
- A pickup is at most two years ahead, and a return at most 30 days after the pickup, or after today if that's later. A booking has up to 40 different sets, and a set up to 20 different parts.
- A change is only checked for what it adds, so a short booking can always be cut. A cut keeps its turn. The manager can't overbook either, though she can give an overdue loan a day that leaves others short. The form warns if there still wouldn't be enough to go round.
- A booking keeps each set's contents as they were when that set was added to it. Raising the number books them all with the parts that the catalog now lists. A retired set stays in the bookings that have it, even if they move to other days.
- A booking is handed over on one of its own days, with its share of each part, which may be less than whole sets if it's short.
- Once it's out, only its return day, client and note can change. Once it's overdue, only the manager can change that day.
- A booking that isn't collected by its return day lets go of its pieces, and stays listed until it's changed or canceled.
- A return is counted once. Whatever isn't back is missing. If it turns up, the manager records it as found on the part's page, and the booking keeps the count that was made.
- Pieces that are found or repaired go through the wash. New ones go straight to the shelf.
- The manager can book for a caterer. The booking and its client are then that caterer's.
- A shortage shows on the screens of the manager and of the caterer who is short. No mail is sent about it.

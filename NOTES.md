# Notes

## Open questions
The brief is silent on these. Each says what the app does until the owner decides.

- **Who is short before the manager has decided?** Whoever booked last. She can put any booking first, change it, cancel it, or hand over what there is.
- **Can pieces on an overdue loan be promised to someone else?** No, not for any day, until they're back or the manager gives the loan a new return day.
- **Does washing end by itself?** No. A load can be booked from the day that it's due, but can't go out until the manager has shelved it. A load that's late is expected tomorrow.
- **Can anyone sign up?** No. The manager invites each caterer, since a stranger could otherwise reserve the whole storeroom. One account is one caterer.

## Rules that always hold
1. A booking is accepted only if every part is free from pickup through washing. So is whatever a change adds to one.
2. A refusal reserves nothing, even when two people ask at once.
3. Every piece owned is counted as exactly one of shelved, out, washing, broken or missing.
4. The pieces counted as out are those on loans, and the pieces counted as washing are those in the wash.
5. Nothing goes from a loan back to the shelf without passing through washing.
6. When there's too little to go round, no piece is allotted to two bookings at once.
7. A caterer sees only their own bookings and clients. Of the others' bookings, they see only how much is left.
8. A caterer can make, change and cancel only their own bookings.
9. The manager sees every booking. Only she changes the stock and the catalog, hands over, counts returns, and decides who is served first.
10. A visitor sees nothing but the sign-in form.

## Other rules

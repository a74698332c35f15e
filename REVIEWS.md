# Reviews

## 8 January 2027, at 7a8f961
Two bugs, both in the page. I found none in the counts, the sharing out or who can see what.

### What I tried
- **The built server:** another caterer and a visitor on someone's booking, a request repeated across a kill and a restart, two undoings against a new booking (30 times), two managers demoting each other at once, each limit on days, odd client names, and a part with a million pieces.
- **The page, in Chromium and in scenes:** each screen's links, random clicking and typing, two people editing one booking or one set, a count typed through a restart, a two-minute outage while booking, tabs left open past midnight or through a demotion, other time zones, searching and sorting the grid, printing a handover, and a phone.

### Bugs
**1. "Availability" in the navigation bar leads nowhere, and pressing it panics.**
- Input: sign in as anyone, go to Bookings or any other screen, and press "Availability". A phone's bottom bar does the same.
- Right answer: the grid opens. It's the screen that SPEC.md has caterers book from, and this is the only link that's named for it.
- What it did: the screen stays as it was, and shows no message. The item is drawn as `<a>Availability</a>`, with no address. In a scene, `ann.open_tab("/bookings").click("Availability")` fails with "The page panicked: this link has data that doesn't fit in its address, such as an empty part of its path". The logo and the keys `g a` still reach the grid.

**2. On a page that has stayed open, "Undo cancellation" can refuse a fair press.** This one is small, as a second press works.
- Input: the ticket's case 2, with Ann and the manager each keeping A's page open. The manager cancels A, Ann undoes that, and Ann cancels it. Once the manager's page shows Ann's cancellation, she presses "Undo cancellation".
- Right answer: A is booked. The ticket says "One press makes it booked again", and none of the refusals in NOTES.md applies, as the page showed the very days and sets that are saved.
- What it did: A stays canceled, and the page says "That wasn't saved, because this has changed since you opened it. Please check it and try again." Ann gets the same if she only watches while the manager cancels, undoes and cancels.

### For the owner to decide
These follow README.md and NOTES.md, or are gaps that they leave, but each could hurt someone.
- **A booking that had all of its pieces may not survive a mistaken cancellation.** Ann books 14 chafing dishes, Bo then books 4 for the same day, and a lid is lost, so only Bo is short. The manager cancels Ann's by mistake. Undoing that at once is refused ("14 needed, 13 free"), though nobody has booked since. Ann has to type a smaller order, behind Bo. NOTES.md only mentions a booking that was short itself.
- **A count that's saved can't be corrected.** The form starts with everything back, and Enter in any field saves it. Typing 1 under broken frames and pressing Enter returned the whole booking. Lids that weren't really back can then only be lost from the shelf, in nobody's name, and a piece that's wrongly counted as broken stays in that caterer's losses.
- **Pieces that are found on a part's page stay in their caterer's losses, and can be found again.** Ann's 2 missing urns are recorded as found there, and her booking then refuses the find. Once Bo loses 2, her booking accepts it. The stock then has no urn missing, though Bo's 2 still are, and his booking refuses them when they turn up.
- **Two managers can both record the same correction.** Each saved "3 broken" for cups at the same moment, and 6 were counted as broken, with no warning.
- **One caterer can hold a part for two years.** It took 23 bookings. They go on holding it once the account is disabled, until the manager cancels each one.
- **A booking takes at most 999 of a set,** which neither README.md nor NOTES.md says. With single forks as a set, the quote offers every one that's free, and an order for 1,200 is refused.
- **The grid can get less than the half of a phone's height that NOTES.md promises.** With a shortage notice and four sets selected, it has 384 px of 800. That took a mouse or a keyboard, as a finger selected only one cell.

# Reviews

## 8 January 2027, at 7a8f961
Two bugs, both in the page. I found none in the counts, the sharing out or who can see what.

### What I tried
- **The built server:** another caterer and a visitor on someone's booking, a request repeated across a kill and a restart, two undoings against a new booking (30 times), two managers demoting each other at once, each limit on days, odd client names, and a part with a million pieces.
- **The page, in Chromium and in scenes:** each screen's links, random clicking and typing, two people editing one booking or one set, a count typed through a restart, a two-minute outage while booking, tabs left open past midnight or through a demotion, other time zones, searching and sorting the grid, printing a handover, and a phone.

### Bugs
**1. "Availability" in the navigation bar leads nowhere, and pressing it panics.**
- Input: sign in as anyone, go to Bookings or any other screen, and press "Availability". A phone's bottom bar does the same.
- Right answer: the grid opens. It's the screen that SPEC.md has caterers book from, and this is the only link that's named for it.
- What it did: the screen stays as it was, and shows no message. The item is drawn as `<a>Availability</a>`, with no address. In a scene, `ann.open_tab("/bookings").click("Availability")` fails with "The page panicked: this link has data that doesn't fit in its address, such as an empty part of its path". The logo and the keys `g a` still reach the grid.

**2. On a page that has stayed open, "Undo cancellation" can refuse a fair press.** This one is small, as a second press works.
- Input: the ticket's case 2, with Ann and the manager each keeping A's page open. The manager cancels A, Ann undoes that, and Ann cancels it. Once the manager's page shows Ann's cancellation, she presses "Undo cancellation".
- Right answer: A is booked. The ticket says "One press makes it booked again", and none of the refusals in NOTES.md applies, as the page showed the very days and sets that are saved.
- What it did: A stays canceled, and the page says "That wasn't saved, because this has changed since you opened it. Please check it and try again." Ann gets the same if she only watches while the manager cancels, undoes and cancels.

### For the owner to decide
These follow README.md and NOTES.md, or are gaps that they leave, but each could hurt someone.
- **A booking that had all of its pieces may not survive a mistaken cancellation.** Ann books 14 chafing dishes, Bo then books 4 for the same day, and a lid is lost, so only Bo is short. The manager cancels Ann's by mistake. Undoing that at once is refused ("14 needed, 13 free"), though nobody has booked since. Ann has to type a smaller order, behind Bo. NOTES.md only mentions a booking that was short itself.
- **A count that's saved can't be corrected.** The form starts with everything back, and Enter in any field saves it. Typing 1 under broken frames and pressing Enter returned the whole booking. Lids that weren't really back can then only be lost from the shelf, in nobody's name, and a piece that's wrongly counted as broken stays in that caterer's losses.
- **Pieces that are found on a part's page stay in their caterer's losses, and can be found again.** Ann's 2 missing urns are recorded as found there, and her booking then refuses the find. Once Bo loses 2, her booking accepts it. The stock then has no urn missing, though Bo's 2 still are, and his booking refuses them when they turn up.
- **Two managers can both record the same correction.** Each saved "3 broken" for cups at the same moment, and 6 were counted as broken, with no warning.
- **One caterer can hold a part for two years.** It took 23 bookings. They go on holding it once the account is disabled, until the manager cancels each one.
- **A booking takes at most 999 of a set,** which neither README.md nor NOTES.md says. With single forks as a set, the quote offers every one that's free, and an order for 1,200 is refused.
- **The grid can get less than the half of a phone's height that NOTES.md promises.** With a shortage notice and four sets selected, it has 384 px of 800. That took a mouse or a keyboard, as a finger selected only one cell.

## 8 January 2027, at bd9ad4a
A second look at the same code, where the review above didn't look. There are three more bugs, and the first gives away clients. The two above are still open. I too found none in the counts or the sharing out.

### What I tried
- **The built server:** today's build on data that the first version (554b5c6) saved, 20,000 returned bookings, six callers making random changes for a minute and then a kill, a second server on the same data, invitations that are repeated, withdrawn or disabled, a new ADMIN_EMAIL, 300 accounts, and old names for time zones.
- **The page, in Chromium and in scenes:** printing from the desk, a booking with 160 parts, double clicks, the pickers and date fields by keyboard, forms that are left half done, a second person at the same browser, choices that vanish while a form is open, searching the bookings, odd addresses, long names on a 360 px phone, a late wash, and changing an overdue or lapsed booking.

### Bugs
**1. A packing list that's printed from the desk to a PDF has other caterers' clients in it.**
- Input: Ann has "Okafor wedding" to collect today. Bo has "Rotary lunch" and "Mayor's gala" booked this week, and "Harbor Bank party" out. At the desk, the manager presses "Hand over" for Ann's booking and then "Print", and saves it as a PDF, as she would to send it to Ann.
- Right answer: the file has Ann's booking and nothing else. SPEC.md says that caterers see only their own clients, and the manager can't see that she's passing on any others.
- What it did: the PDF looks like Ann's list alone, but the whole desk is in it as text, hidden under white. Extracting the text gives "Rotary lunch To collect Fri 8 Jan · Bo 2 × Coffee urn", and Bo's other two likewise. None of that shows in the printed picture. With 22 bookings on the desk, her six-line list also came with two pages that look blank, and hold the rest of the desk. I made the PDFs with Chromium's `Page.printToPDF`.

**2. Enter on a misspelled name in "Add a set" books the order without that set.**
- Input: Ann starts a booking for a chafing dish and fills in the client. In "Add a set", she types "plates" and presses Enter, which adds them. She then types "coffee urns" and presses Enter again.
- Right answer: nothing is saved, and the form stays open so that she can correct the name. She used the key that adds a set, and hadn't finished her order.
- What it did: "Nothing has that name." showed while she typed, but Enter closed the form with "Booked.". The booking has the chafing dish and the plates, and no urn is reserved. Adding it afterward costs the booking its turn.
- The catalog's "Add a part" does the same. In a new set that has a frame so far, "burners" and Enter saved the set as "1 × Frame", and so put it on offer.

**3. The form offers more of a retired set than it will accept.** This one is small, as the refusal is clear.
- Input: Ann has 2 × Plates for 25, and the manager retires that set. Ann presses "Change".
- Right answer: "Up to 2", or no offer at all, since no more of a retired set can be booked.
- What it did: the line says "Up to 16, limited by Plate". Typing 3 gets "Plates for 25 has been retired, so no more can be booked."

### For the owner to decide
- **A disabled manager can come back through an invitation that she sent earlier.** Di invited a second address of her own as a manager, under another name, and was then disabled. The link still worked. With it she read the clients, and disabled the manager who had disabled her. People lists the invitation, but not who sent it.
- **A wash that nobody shelves on Sunday makes Monday's booking short.** Ann's 14 chafing dishes are counted back whole on Saturday. On Monday, Bo's page says that he gets 4 of his 10, as "There's less to go round than when you booked". The handover warns that lids will be lacking, but doesn't say that they only need shelving, as it does on the day that a load is due. It went out with 4 lids, and shelving the other 14 a moment later added none. NOTES.md does say that a late load is expected tomorrow.
- **A click outside a form throws away what was typed, without asking.** That goes for an order and for a count. The count then reopens with everything back, so a manager who had typed 0 lids back has to notice that it's gone.
- **Two caterers can have the same name, and a name can't be changed once its invitation is accepted.** Losses then has two rows for "Ann" and "Lid", with nothing to tell them apart.
- **On a phone, a cell may not say which part runs out.** "Stainless steel water pan, full size" and "Stainless steel half pan, 4 inch deep" both show as "Stainless …", and the bar under the grid leaves out the parts at that width.

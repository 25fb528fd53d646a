# Notes

## Open questions
- May a reader change the ticks of a book that an earlier release let in twice, such as "Işık" and "IŞIK"? The ticket says only that both stay, with their scores. For now that's refused, as it was for older repeats, since a new tick could make a spare repeat score. She can remove one and then edit the other, but may lose a point by that.

## Rules that always hold
Who may see and do what:
- A visitor sees nothing but the forms to sign in, join and reset a password.
- A member sees each open or closed challenge, its standings, everyone's approved books, and the books and changes that wait for approval. They log, edit and remove only their own books.
- A librarian is a member who also writes, opens and closes challenges, may send back someone else's approved book, clears junk, and invites, confirms, renames and disables members. An admin is a librarian who also gives out roles.
- Only a librarian or an admin renames someone else, and only someone whom they may disable.
- Once someone is disabled or demoted, no invitation that they had last sent can be accepted, unless it was sent before senders were recorded.
- Only librarians see a draft challenge, or anyone's email address.
- Only librarians get the counts and lists of the books that hold each prompt.
- Only its reader sees a book or a change that was sent back, and why it was.
- Only its reader sees which of a book's ticks were struck, by whom and why.

Approval:
- Only a librarian or a confirmed member approves a book or a change, or sends one back, and never their own.
- Only a librarian confirms a member, or undoes that.
- An approval is in the name of the person who gave it, and is for the book and the ticks that they saw, less any that they struck.
- Striking needs a reason, and leaves at least one tick on the book. Of a change, only added ticks can be struck.
- Changing a book's ticks needs fresh approval. So does changing its title, its author or the day it was finished.
- A book counts only with a title, author, day and ticks that someone else saw and approved. So while it has a change, it counts as it was last approved.
- Only an approved book has a change, and it has one at most.

The card:
- A book fills at most one prompt, and only one that it was ticked for. A prompt holds at most one book.
- The score is the most prompts that the reader's approved books could fill in any arrangement.
- Another approved book never lowers a score, and never pushes an earlier book off the card.
- Asking for a change, withdrawing it or sending it back never alters a card's squares, spares or score.
- Approving a change that drops no tick never lowers a score.
- Nobody logs the same book twice in one challenge, not even by changing its letters' case. Neither version of a book repeats either version of another.
- Confirming, undoing that, changing a role, renaming and clearing junk never change a score, nor a closed challenge's places.

The challenge:
- Librarians, admins included, keep their cards and scores, but take no place, and don't count towards anyone else's. An open challenge goes by today's roles.
- A prompt that a book is ticked for can't be reworded or removed.
- Every book was finished within its challenge's dates, so the dates can't be changed to leave one out.
- Those two rules cover both versions of a book, even if its change was sent back.
- A prompt says "Not ticked yet" only if no tick stands in the way of removing it.
- Books and their changes can be touched only while their challenge is open. A closed challenge's cards, scores, places and marks stay as they are, whatever roles change, unless a librarian reopens it.

## Other rules
- A challenge has up to 50 prompts, which all differ, and needs at least one while it's open. Prompts can be added and reordered, and their hints edited, until it closes.
- On the Manage screen of an open or closed challenge, each prompt says how many books hold it in place, or "Not ticked yet". That counts every book that has the tick in either version, once, even if it's a spare, was sent back or is a disabled reader's. A different count doesn't make closing or reopening out of date.
- Pressing the count lists those books in the order that they were logged, 20 to a page, with the reader, the title, the author and where each stands. A line gives the approved version if that has the tick, and otherwise the change, as "Change waiting".
- If only a version that was sent back has the tick, the book gets no line, its reader isn't named, and the list says how many it leaves out. A librarian does see their own, as "Sent back" or "Change sent back".
- How far along a challenge is, as in "57 days left", goes by the date on the reader's own device, and follows that within a minute.
- A challenge doesn't close by itself. After its last day, readers can still log what they finished in time, and approve each other's books, until a librarian closes it.
- Opening, closing, reopening or deleting a challenge is refused if it has changed since the librarian saw it, or if a different number of books now wait. They can look, and press again.
- A challenge can be deleted only while it has no books and isn't closed.
- A reader may log up to 200 books in a challenge, and each needs at least one tick. A book and its change are one book.
- Two books are the same if their titles and authors are, ignoring case, spaces, invisible characters, punctuation and symbols. So "C++ How to Program" repeats the same author's "C How to Program". Prompts are compared in the same way, except that punctuation and symbols count.
- If an earlier release let in two books that now count as the same, both stay as they are. Their notes can change, but neither can ask for other ticks or another day, or ask again once it's sent back, until one is removed or retitled.
- With each waiting book, the queue gives the title and author of its reader's other approved or waiting books in that challenge. It gives the approved version, and a waiting change too, marked as one, if its title or author differs by so much as a letter's case. Those by the same author, compared as above, show without a click. A change to this list doesn't make a decision out of date.
- A book's form asks for just the ticks that it shows. So a removed prompt's tick is dropped without a word, even if the form's address names it.
- A tick in a form that hasn't been sent follows its prompt if that's reworded. The approver sees the new wording.
- A book can't be finished in the future. A day counts as begun once it has begun anywhere on Earth.
- Books go on a card in the order that they were approved, and each moves as few earlier ones as it can. One that can't add a point is a spare. Approving a change keeps the book's place in that order, so it can make a later book a spare.
- A strike has one reason, of up to 500 characters. Struck ticks leave the book and free their prompts, and may be ticked again. The reader sees them as they were worded then, until they next save the book, even if a librarian sends it back meanwhile. Saving is refused until their screen has shown the strike.
- A note changes at once. Any other edit of an approved book asks for a change. A further edit starts from the change and replaces it. The reader can withdraw it, and editing back to the approved version does the same.
- A waiting change counts as one wherever waiting books are counted. If the challenge closes first, the approved version stands.
- The queue is in the order that books were logged, and a change takes its book's turn. It marks added and dropped ticks, and gives an altered title, author or day as old and new. A decision on a change is out of date when one on a waiting book would be, or if the approved version is no longer the one that was shown.
- An approved change, less any struck ticks, becomes the approved version, with the new approver's name and date. That's so even if all that it added was struck.
- Sending a change back leaves the approved version counting. The reader can withdraw it, or ask again as with a book.
- If a librarian sends back an approved book, it leaves the card and the queue, and the reader gets it with their change made. That includes a change that had been sent back, and they then see both reasons.
- No send-back is final, not even a librarian's. Saving a book or a change that was sent back, even unchanged or with only a new note, asks for approval again, and is refused until the reader's screen has shown the reason.
- A book or a change that was sent back still holds its prompts and its challenge's dates in place, until it's removed or withdrawn. So a librarian's refusals and the prompts' counts may hint at its ticks and its day, but not at its title, author, note or reason. Someone who saw it before it was sent back may work out which it is.
- Clearing junk removes all of an open challenge's waiting and sent-back books and changes whose readers are disabled at that moment, along with their reasons. Approved versions stay, with any strike. It asks first, and neither lists nor counts what goes.
- Someone who saw a book in the queue can work out from the card which ticks were struck, but not why.
- There's no way to log a book in secret, since other members have to approve it.
- Someone who's invited starts confirmed. Every other account starts unconfirmed, including any that's older than this rule. Neither a change of role nor a second invitation alters the mark, and any librarian can set or undo it on any account.
- Disabling someone, or lowering their role, even from admin to librarian, deletes each unaccepted invitation that they were the last to send, and frees its address. Enabling or promoting them brings none back. Inviting someone again makes you the last sender, and changing their role or name doesn't.
- Nothing stops a librarian inviting or confirming their own second account, which takes a place.
- On the People screen, a librarian or an admin who isn't confirmed reads "Not needed". They can still be confirmed, for when they're a member again.
- Undoing a confirmation takes effect at once. Approvals that were already given stand.
- An unconfirmed member sees the queue under "Waiting", with no count. In place of the buttons, they're told to ask a librarian.
- A name has up to 100 characters, and two people may have the same one. Anyone who isn't disabled can change their own, even after a librarian has.
- Someone who's disabled, or hasn't accepted their invitation, can be renamed too. The new name shows wherever the old one did, in closed challenges too, and they get no notice of it.
- The standings list everyone who has an approved book, even if their account has since been disabled. Equal scores share a place, as in 1, 1, 3.
- Only the roles at closing count. Someone who was a librarian earlier in a challenge takes a place if they're a member by then.
- Librarians come last in the standings, highest score first, marked "Librarian". If only they have scored, nobody is said to lead. In a challenge that was closed before this rule, they keep their places, with no mark, until it's reopened.

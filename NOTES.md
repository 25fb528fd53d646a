# Notes

## Open questions
Each has the answer that the app gives today.
- **Should it count that someone was a librarian earlier in a challenge?** It doesn't, since only the roles at closing do. So a librarian can send back a rival's books, and then win if an admin makes them a member. An admin can also take a rival's place away by making them a librarian. Anyone who has been a librarian while it was open could be left unplaced instead, which would stop the first of those.
- **May a librarian invite or confirm their own second account?** Nothing stops it, and that account takes a place. Confirming could need two librarians.

## Rules that always hold
Who may see and do what:
- A visitor sees nothing but the forms to sign in, join and reset a password.
- A member sees each open or closed challenge, its standings, everyone's approved books, and the books that wait for approval. They log, edit and remove only their own books.
- A librarian is a member who also writes, opens and closes challenges, may send back someone else's approved book, clears junk, and invites, confirms and disables members. An admin is a librarian who also gives out roles.
- Only librarians see a draft challenge, or anyone's email address.
- Only its reader sees a book that was sent back, and why it was.

Approval:
- Only a librarian or a confirmed member approves a book or sends one back, and never their own.
- Only a librarian confirms a member, or undoes that.
- An approval is in the name of the person who gave it, and is for the book and the ticks that they saw.
- Changing a book's ticks needs fresh approval. So does changing its title, its author or the day it was finished.
- Only approved books count.

The card:
- A book fills at most one prompt, and only one that it was ticked for. A prompt holds at most one book.
- The score is the most prompts that the reader's approved books could fill in any arrangement.
- Another approved book never lowers a score, and never pushes an earlier book off the card.
- Nobody logs the same book twice in one challenge.
- Confirming, undoing that, changing a role and clearing junk never change a score, nor a closed challenge's places.

The challenge:
- Librarians, admins included, keep their cards and scores, but take no place, and don't count towards anyone else's. An open challenge goes by today's roles.
- A prompt that a book is ticked for can't be reworded or removed.
- Every book was finished within its challenge's dates, so the dates can't be changed to leave one out.
- Books change only while their challenge is open. A closed challenge's cards, scores, places and marks stay as they are, whatever roles change, unless a librarian reopens it.

## Other rules
- A challenge has up to 50 prompts, which all differ, and needs at least one while it's open. Prompts can be added and reordered, and their hints edited, until it closes.
- A challenge doesn't close by itself. After its last day, readers can still log what they finished in time, and approve each other's books, until a librarian closes it.
- Opening, closing, reopening or deleting a challenge is refused if it has changed since the librarian saw it, or if a different number of books now wait. They can look, and press again.
- A challenge can be deleted only while it has no books and isn't closed.
- A reader may log up to 200 books in a challenge, and each needs at least one tick.
- Two books are the same if their titles and authors are, ignoring case, spaces, invisible characters, punctuation and symbols. So "C++ How to Program" repeats the same author's "C How to Program". Prompts are compared in the same way, except that punctuation and symbols count.
- With each waiting book, the queue gives the title and author of its reader's other approved or waiting books in that challenge. Those by the same author, compared as above, show without a click. A change to this list doesn't make a decision out of date.
- A tick in a form that hasn't been sent follows its prompt if that's reworded. The approver sees the new wording.
- A book can't be finished in the future. A day counts as begun once it has begun anywhere on Earth.
- Books go on a card in the order that they were approved, and each moves as few earlier ones as it can. One that can't add a point is a spare.
- Editing only a book's note keeps its approval. Any other edit takes it off the card until it's approved again, even if the challenge closes first.
- No send-back is final, not even a librarian's. Saving a book that was sent back, even unchanged, asks for approval again, and is refused until the reader's screen has shown the reason.
- A book that was sent back still holds its prompts and its challenge's dates in place, until it's removed. So a librarian's refusals may hint at its ticks and its day, but not at its title, author, note or reason.
- Clearing junk removes all of an open challenge's waiting and sent-back books whose readers are disabled at that moment, along with their reasons. Approved books stay. It asks first, and neither lists nor counts what goes.
- There's no way to log a book in secret, since other members have to approve it.
- Someone who's invited starts confirmed. Every other account starts unconfirmed, including any that's older than this rule. Neither a change of role nor a second invitation alters the mark, and any librarian can set or undo it on any account.
- Undoing a confirmation takes effect at once. Approvals that were already given stand.
- An unconfirmed member sees the queue under "Waiting", with no count. In place of the buttons, they're told to ask a librarian.
- Members can change their own name, and two may have the same one.
- The standings list everyone who has an approved book, even if their account has since been disabled. Equal scores share a place, as in 1, 1, 3.
- Librarians come last in the standings, highest score first, marked "Librarian". If only they have scored, nobody is said to lead. In a challenge that was closed before this rule, they keep their places, with no mark, until it's reopened.

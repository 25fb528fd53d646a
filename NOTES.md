# Notes
There are no open questions. These are the app's rules, beyond what SPEC.md and README.md say.

## Rules that always hold
### Who may see and do what
- A visitor sees nothing but the forms to sign in, join and reset a password.
- A member sees each open or closed challenge, its standings, everyone's approved books, and the books and changes that wait for approval. They log, edit and remove only their own books.
- A librarian is a member who also writes, opens and closes challenges, may send back someone else's approved book, clears junk, and invites and disables members. An admin is a librarian who also gives out roles.
- Only librarians see a draft challenge, anyone's email address, or the counts and lists of the books that hold each prompt.
- Only its reader sees a book or a change that was sent back, and why it was. Only they see which of a book's ticks were struck, by whom and why.
- Only a librarian renames someone else, and only someone whom they may disable.
- Once someone is disabled or demoted, no invitation that they had last sent can be accepted, unless it was sent before senders were recorded.

### Approval
- Only a librarian or a confirmed member approves a book or a change, or sends one back, and never their own. Only a librarian confirms a member, or undoes that.
- An approval is in the name of the person who gave it, and is for the book and the ticks that they saw, less any that they struck.
- Striking needs a reason, and leaves at least one tick on the book. Of a change, only added ticks can be struck.
- A book counts only with a title, author, day and ticks that someone else saw and approved. So changing any of those needs fresh approval, and meanwhile the book counts as it was last approved.
- Only an approved book has a change, and it has one at most.

### Cards and standings
- A book fills at most one prompt, and only one that it was ticked for. A prompt holds at most one book.
- The score is the most prompts that the reader's approved books could fill in any arrangement.
- Another approved book never lowers a score, and never pushes an earlier book off the card.
- Asking for a change, withdrawing it or sending it back never alters a card's squares, spares or score. Approving a change that drops no tick never lowers a score.
- Nobody logs the same book twice in one challenge, not even by changing its letters' case. Neither version of a book repeats either version of another.
- Librarians, admins included, keep their cards and scores, but take no place, and don't count towards anyone else's. An open challenge goes by today's roles, and a closed one by the roles at closing.
- Confirming, undoing that, changing a role, renaming and clearing junk never change a score, nor a closed challenge's places.

### Challenges
- A book holds its prompts and its challenge's dates in place. A prompt that it's ticked for can't be reworded or removed, and the dates can't be changed to leave it out. That covers both of its versions, even one that was sent back.
- A prompt says "Not ticked yet" only if no tick stands in the way of removing it.
- Books and their changes can be touched only while their challenge is open. A closed challenge's cards, scores, places and marks stay as they are unless a librarian reopens it.

## Other rules
### Running a challenge
- A challenge has up to 50 prompts, which all differ, and needs at least one while it's open. Prompts can be added and reordered, and their hints edited, until it closes.
- How far along a challenge is, as in "57 days left", goes by the date on the reader's own device, and follows that within a minute.
- Opening, closing, reopening or deleting a challenge is refused if its details, stage or prompts have changed since the librarian saw it, or if a different number of books now wait. They can look, and press again. A change to a prompt's count doesn't hold them up, unless the challenge has gained its first book or lost its last.
- A challenge can be deleted only while it has no books and isn't closed.
- Clearing junk removes all of an open challenge's waiting and sent-back books and changes whose readers are disabled at that moment, along with their reasons. Approved versions stay, with any strike. It asks first, and neither lists nor counts what goes.

### The books that hold a prompt
- On the Manage screen of an open or closed challenge, each prompt says how many books hold it in place, or "Not ticked yet". That counts every book that has the tick in either version, once, even if it's a spare, was sent back or is a disabled reader's.
- Pressing the count lists those books in the order that they were logged, 20 to a page, with the reader, the title, the author and where each stands. A line gives the approved version if that has the tick, and otherwise the change, as "Change waiting".
- If only a version that was sent back has the tick, the book gets no line, and the list says how many it leaves out. A librarian does see their own, as "Sent back" or "Change sent back".

### Logging a book
- A reader may log up to 200 books in a challenge, and each needs at least one tick. A book and its change are one book.
- A book can't be finished in the future. A day counts as begun once it has begun anywhere on Earth.
- A book's form asks for just the ticks that it shows. So a removed prompt's tick is dropped without a word, even if the form's address names it, and a tick follows its prompt if that's reworded before the form is sent.
- Two books are the same if their titles and authors are, ignoring case, spaces, invisible characters, punctuation and symbols. So "C++ How to Program" repeats the same author's "C How to Program". Prompts are compared in the same way, except that punctuation and symbols count.
- If an earlier release let in two books that now count as the same, their notes can change. Neither can ask for other ticks or another day, or ask again once it's sent back, until one of the pair is removed or retitled.

### Changing a book
- A note changes at once. Any other edit of an approved book asks for a change. A further edit starts from the change and replaces it. The reader can withdraw it, and editing back to the approved version does the same.
- A waiting change counts as one wherever waiting books are counted. If the challenge closes first, the approved version stands.
- An approved change, less any struck ticks, becomes the approved version, with the new approver's name and date. That's so even if all that it added was struck.

### Approving and striking
- The queue is in the order that books were logged, and a change takes its book's turn. It marks added and dropped ticks, and gives an altered title, author or day as old and new. A decision on a change is out of date when one on a waiting book would be, or if the approved version is no longer the one that was shown.
- With each waiting book, the queue gives the title and author of its reader's other approved or waiting books in that challenge. It gives the approved version, and a waiting change too, marked as one, if its title or author differs by so much as a letter's case. Those by the same author, compared as above, show without a click. A change to this list doesn't make a decision out of date.
- A strike has one reason, of up to 500 characters. Struck ticks leave the book and free their prompts, and may be ticked again. The reader sees them as they were worded then, until they next save the book, even if a librarian sends it back meanwhile. Saving is refused until their screen has shown the strike.
- Someone who saw a book in the queue can work out from the card which ticks were struck, but not why.

### Sending back
- No send-back is final, not even a librarian's. The reader can remove the book or withdraw the change. Or they can save it, even unchanged, which asks for approval again, and is refused until their screen has shown the reason.
- If a librarian sends back an approved book, it leaves the card and the queue, and the reader gets it with their change made. That includes a change that had been sent back, and they then see both reasons.
- A librarian's refusals and the prompts' counts may hint at the ticks and the day of what was sent back, but not at its title, author, note or reason. Someone who saw it earlier may work out which it is.

### Cards and standings
- Books go on a card in the order that they were approved, and each moves as few earlier ones as it can. One that can't add a point is a spare. Approving a change keeps the book's place in that order, so it can make a later book a spare.
- The standings list everyone who has an approved book, even if their account has since been disabled. Equal scores share a place, as in 1, 1, 3.
- Librarians come last, highest score first, marked "Librarian". If only they have scored, nobody is said to lead. In a challenge that was closed while librarians still took places, they keep those, with no mark, until it's reopened.

### People
- Someone who's invited starts confirmed, and every other account starts unconfirmed. Neither a change of role nor a second invitation alters the mark. Any librarian can set or undo it on any account, at once, and approvals that were already given stand. On the People screen, a librarian who isn't confirmed reads "Not needed".
- An unconfirmed member sees the queue under "Waiting", with no count. In place of the buttons, they're told to ask a librarian.
- An invitation is withdrawn by any lowering of its last sender's role, even from admin to librarian. That frees its address, and enabling or promoting the sender brings none back. Inviting someone again makes you the last sender, and changing their role or name doesn't.
- A name has up to 100 characters. Anyone who isn't disabled can change their own, even after a librarian has.
- Someone who's disabled, or hasn't accepted their invitation, can be renamed too. The new name shows wherever the old one did, in closed challenges too, and they get no notice of it.

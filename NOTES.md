# Notes

## Open questions
The brief is silent on these. Each has the answer that the app gives today. The first three let someone win unfairly, so settle them before a release.
- **Who may join, and so approve?** Anyone with an email address, so a reader can approve their own books from a second account. One mailbox is enough, as with ann+2@example.com. A card shows only the approver's name, which they can change to anyone's, even a librarian's, so the cheat may not show. Going by invitation only (share/joining.stet) would stop that, for everyone but librarians.
- **May a librarian compete?** Yes, and they can send back a rival's approved books and then close the challenge. Only the rival is told who did it. Librarians could be left out of the standings instead.
- **How does an approver spot a repeat under another title?** Only by looking at the reader's card. A subtitle, or a Cyrillic "о" for a Latin "o", makes a new book that can fill a second prompt. The queue could show the reader's other books.
- **Are "C How to Program" and "C++ How to Program" one book?** Yes, if they have one author, since symbols are ignored. The reader has to add a word to the second. Counting symbols would let in more repeats.
- **Is a librarian's send-back final?** No. The reader can ask again with no change, and any member can approve it without seeing the reason. It could wait for a librarian instead.
- **Can anyone clear away a junk book?** Only its reader. Even once it's sent back and their account is disabled, its prompts can't be reworded or removed, the dates have to cover it, and the challenge can't be deleted. Librarians could be allowed to remove such a book.
- **Is a book that was sent back hidden even from a librarian's guesswork?** Not wholly. Those refusals can show what it's ticked for and when it was finished, though every member could see both while it waited. Its title, author and note, and the reason, stay hidden.
- **What if a prompt is reworded while it's ticked in a form that hasn't been sent?** The tick goes to the new wording, which is what the approver sees. The form could stop and ask instead.
- **Does a book keep its old ticks while new ones wait for approval?** No. It leaves the card until it's approved again, so an edit lowers a score for good if the challenge closes first. The form warns that it will leave.
- **May members see each other's books?** Yes, since they have to approve them. There's no way to log a book in secret.
- **How is a tie broken?** It isn't. Equal scores share a place.

## Rules that always hold
Who may see and do what:
- A visitor sees nothing but the forms to sign in, join and reset a password.
- A member sees each open or closed challenge, its standings, everyone's approved books, and the books that wait for approval. They log, edit and remove only their own books, and approve or send back only other people's.
- A librarian is a member who also writes, opens and closes challenges, may send back someone else's approved book, and invites and disables members. An admin is a librarian who also gives out roles.
- Only librarians see a draft challenge, or anyone's email address.
- Only its reader sees a book that was sent back, and why it was.

Approval:
- Nobody approves their own book, not even a librarian.
- An approval is in the name of the person who gave it, and is for the book and the ticks that they saw.
- Changing a book's ticks needs fresh approval. So does changing its title, its author or the day it was finished.
- Only approved books count.

The card:
- A book fills at most one prompt, and only one that it was ticked for. A prompt holds at most one book.
- The score is the most prompts that the reader's approved books could fill in any arrangement.
- Another approved book never lowers a score, and never pushes an earlier book off the card.
- Nobody logs the same book twice in one challenge.

The challenge:
- A prompt that a book is ticked for can't be reworded or removed.
- Every book was finished within its challenge's dates, so the dates can't be changed to leave one out.
- Books change only while their challenge is open. A closed challenge's cards and scores stay as they are, unless a librarian reopens it.

## Other rules
- A challenge has up to 50 prompts, which all differ, and needs at least one while it's open. Prompts can be added and reordered, and their hints edited, until it closes.
- A challenge doesn't close by itself. After its last day, readers can still log what they finished in time, and approve each other's books, until a librarian closes it.
- Opening, closing, reopening or deleting a challenge is refused if it has changed since the librarian saw it, or if a different number of books now wait. They can look, and press again.
- A challenge can be deleted only while it has no books and isn't closed.
- A reader may log up to 200 books in a challenge, and each needs at least one tick.
- Two books are the same if their titles and authors are, ignoring case, spaces, invisible characters, punctuation and symbols. Prompts are compared in the same way, except that punctuation and symbols count.
- A book can't be finished in the future. A day counts as begun once it has begun anywhere on Earth.
- Books go on a card in the order that they were approved, and each moves as few earlier ones as it can. One that can't add a point is a spare.
- Editing only a book's note keeps its approval. Saving a book that was sent back, even unchanged, asks for approval again, and is refused until the reader's screen has shown the reason.
- A book that was sent back still holds its prompts and its challenge's dates in place, until its reader removes it.
- Members can change their own name, and two may have the same one.
- The standings list everyone who has an approved book, even if their account has since been disabled.

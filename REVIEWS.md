# Reviews

## 2027-01-08, of 1b6c9cc
Three small bugs. I found no lost data, no panic, no wrong matching, and no way to change what isn't yours.

### What I tried
- On the built server: strangers, members and librarians on each other's books; odd titles, markup, cursors and dates from year 0 to 9999; repeated and withdrawn invitations, and joining with an invited address; the same book logged eight times at once; and three verdicts at once.
- At size: 60 readers with 200 full-length books each, on 50 prompts. No query that I timed took over 0.4 s, and clearing 7,550 waiting books and changes took 2.4 s. A `kill -9` during edits lost none of the 1,550 that had been answered.
- On the page: forms and dialogs overtaken by a strike, an approval, a withdrawal or a removed prompt; reloads, Back and double clicks; a prompt's list as it shrinks and through an outage; another time zone; a phone's width; and random steps in Chromium.

### Bugs, worst first
1. **A Turkish title can be logged again in capitals, and scores twice.**
   - Input: Ann logs "Benim Adım Kırmızı" by Orhan Pamuk for one prompt, and then "BENİM ADIM KIRMIZI", as a cover prints it, by the same author for another.
   - Right: the second is refused, as "SNOW" is after "Snow". NOTES.md says that nobody logs the same book twice, and that case is ignored.
   - Seen: both are accepted, and once they're approved her score is 2. The queue does show the approver the other title. "Işık" and "IŞIK" are both accepted too, and so are "İnce Memed" and "ince memed".
2. **"Log a book for this" can open a form that can't be sent.**
   - Input: Ann opens the square "Set at sea", which nobody has ticked. A librarian removes that prompt just before she presses "Log a book for this". Or it's removed earlier, and she reloads or reopens that form's address, `/challenges/ID/log?tick=1`. She enters a title and an author, ticks "Short", and presses "Ask for approval".
   - Right: the book is logged for "Short", the only tick on her screen. That's what happens if the prompt is removed while the form is open.
   - Seen: every press is refused with "A prompt that you ticked is no longer on the card", and there's no box to untick. The form meanwhile says that the book will fill "Short". Reloading after she has filled it in gets her out, but nothing tells her so.
3. **The days left don't count down in a tab that stays open.**
   - Input: on March 1, Ann opens a challenge that ends on April 30. She leaves the tab for three days, comes back, and presses "Standings".
   - Right: "57 days left", as it says after a reload.
   - Seen: still "60 days left", on a screen that is otherwise live. So a reader can be told that they have time which they don't.

### For the owner to decide
I tried each of these. They follow README.md or NOTES.md, but could hurt someone.
- **A sent-back book can lock a challenge, with nobody to ask.** Cy logs junk with every prompt ticked, and a member sends it back. Each list then says only that one book is left out. The librarian can't remove those prompts, move the dates past the book or delete the challenge, and can't tell whom to disable so that clearing junk would work. This is the open question in NOTES.md.
- **A note isn't only "for whoever approves it", as its label says.** The server sends it with the card to any member, even a stranger who has just joined. That includes a note that was written with a change: after Ann's change was sent back, a new member's reply had her note, "I really read Secret". Withdrawing the change doesn't bring back the old note.
- **A rival can send a book back just before closing.** Any confirmed member can, and the librarian's warning then counts no waiting books, so nothing prompts them to wait for the reader to ask again.
- **A librarian can wipe out a rival's score and still win.** Bo, as a librarian, sent back Ann's two approved books. He was then made a member, and the challenge closed with him first.
- **A confirmed second account approves its owner's books.** Ann scored 2 that way, with Moby-Dick twice.
- **A repeat with the author spelled differently is easy to miss.** "Moby-Dick" by "H. Melville" is accepted after "Moby-Dick" by "Herman Melville". The queue folds the first away among the "books by other authors", though the titles are identical.
- **Different books can be refused as repeats.** By one author, "Vol. 15" is refused after "Vol. 1.5", and "C in Depth" after "C# in Depth". The reader is told to edit the first, and not that another spelling would get through.
- **A tick in an unsent form follows a rewording, with no warning.** Ann ticked "Set at sea", the librarian reworded it to "Poems", and Jaws was logged for "Poems".

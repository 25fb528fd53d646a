# Reviews

## 2027-01-08, of 1b6c9cc
Three small bugs. I found no lost data, no panic, no wrong matching, and no way to change what isn't yours.

### What I tried
- On the built server: strangers, members and librarians on each other's books; odd titles, markup, cursors and dates from year 0 to 9999; repeated and withdrawn invitations, and joining with an invited address; the same book logged eight times at once; and three verdicts at once.
- At size: 60 readers with 200 full-length books each, on 50 prompts. No query that I timed took over 0.4 s, and clearing 7,550 waiting books and changes took 2.4 s. A `kill -9` during edits lost none of the 1,550 that had been answered.
- On the page: forms and dialogs overtaken by a strike, an approval, a withdrawal or a removed prompt; reloads, Back and double clicks; a prompt's list as it shrinks and through an outage; another time zone; a phone's width; and random steps in Chromium.

### Bugs, worst first
1. **A Turkish title can be logged again in capitals, and scores twice.**
   - Input: Ann logs "Benim Adım Kırmızı" by Orhan Pamuk for one prompt, and then "BENİM ADIM KIRMIZI", as a cover prints it, by the same author for another.
   - Right: the second is refused, as "SNOW" is after "Snow". NOTES.md says that nobody logs the same book twice, and that case is ignored.
   - Seen: both are accepted, and once they're approved her score is 2. The queue does show the approver the other title. "Işık" and "IŞIK" are both accepted too, and so are "İnce Memed" and "ince memed".
2. **"Log a book for this" can open a form that can't be sent.**
   - Input: Ann opens the square "Set at sea", which nobody has ticked. A librarian removes that prompt just before she presses "Log a book for this". Or it's removed earlier, and she reloads or reopens that form's address, `/challenges/ID/log?tick=1`. She enters a title and an author, ticks "Short", and presses "Ask for approval".
   - Right: the book is logged for "Short", the only tick on her screen. That's what happens if the prompt is removed while the form is open.
   - Seen: every press is refused with "A prompt that you ticked is no longer on the card", and there's no box to untick. The form meanwhile says that the book will fill "Short". Reloading after she has filled it in gets her out, but nothing tells her so.
3. **The days left don't count down in a tab that stays open.**
   - Input: on March 1, Ann opens a challenge that ends on April 30. She leaves the tab for three days, comes back, and presses "Standings".
   - Right: "57 days left", as it says after a reload.
   - Seen: still "60 days left", on a screen that is otherwise live. So a reader can be told that they have time which they don't.

### For the owner to decide
I tried each of these. They follow README.md or NOTES.md, but could hurt someone.
- **A sent-back book can lock a challenge, with nobody to ask.** Cy logs junk with every prompt ticked, and a member sends it back. Each list then says only that one book is left out. The librarian can't remove those prompts, move the dates past the book or delete the challenge, and can't tell whom to disable so that clearing junk would work. This is the open question in NOTES.md.
- **A note isn't only "for whoever approves it", as its label says.** The server sends it with the card to any member, even a stranger who has just joined. That includes a note that was written with a change: after Ann's change was sent back, a new member's reply had her note, "I really read Secret". Withdrawing the change doesn't bring back the old note.
- **A rival can send a book back just before closing.** Any confirmed member can, and the librarian's warning then counts no waiting books, so nothing prompts them to wait for the reader to ask again.
- **A librarian can wipe out a rival's score and still win.** Bo, as a librarian, sent back Ann's two approved books. He was then made a member, and the challenge closed with him first.
- **A confirmed second account approves its owner's books.** Ann scored 2 that way, with Moby-Dick twice.
- **A repeat with the author spelled differently is easy to miss.** "Moby-Dick" by "H. Melville" is accepted after "Moby-Dick" by "Herman Melville". The queue folds the first away among the "books by other authors", though the titles are identical.
- **Different books can be refused as repeats.** By one author, "Vol. 15" is refused after "Vol. 1.5", and "C in Depth" after "C# in Depth". The reader is told to edit the first, and not that another spelling would get through.
- **A tick in an unsent form follows a rewording, with no warning.** Ann ticked "Set at sea", the librarian reworded it to "Poems", and Jaws was logged for "Poems".

## 2027-01-08, a second look, of e33281d
Two more small bugs, and again no lost data, panic or wrong score. The code is the same as above, so those three bugs still stand.

### What I tried
- Accounts: invitations across ranks and to disabled people, old links and expired codes, odd addresses and passwords, two admins demoting each other at once, and ADMIN_EMAIL set to an address that's taken.
- Saved data: a log that was cut short, emptied, removed or had a bit flipped; a linked folder; two servers on one folder; and a mail relay that's down. Damage always stopped the server or was reported. Data from the first release (7dcb653) kept its cards and its closed challenge's places, and a form left open across that upgrade was saved once.
- On the page: two people at one browser, a session that ends in mid-form, a librarian demoted while on Manage, lost replies when creating a challenge or setting a password, reordering while offline, double clicks and a held key on People, sorting and searching, and dark mode.
- At size: 500 readers with 10,960 approved books, whose standings took 32 ms. In Chromium slowed four times, a card of 200 books opened in 2 s.

### Bugs, worst first
1. **The standings can stay filtered after their search box has gone.**
   - Input: eleven readers each have one approved book. Lee types "reader3" in "Find a reader". Ann then removes her only book, which leaves ten.
   - Right: he sees all ten, or still has the box to clear. NOTES.md says that the standings list everyone who has an approved book.
   - Seen: the box goes, and the table lists only reader3, under "10 readers share the lead". Nothing says that it's filtered, and pressing "Standings" doesn't help. Going to another screen and back does. "Clear filters" is offered only if the search matches nobody.
2. **A different count makes closing out of date, when it's of a challenge's first or last book.**
   - Input: Lee looks at the Manage screen of an open challenge that has no books. Ann logs Jaws for Sea, and Bo approves it. Lee closes the challenge, from what he first saw.
   - Right: it closes, as it does if the challenge already had another approved book. Its details, stage and prompts are the same, and no book waits, before or after. The ticket and NOTES.md both say that a different count doesn't make closing out of date.
   - Seen: the server refuses with "this has changed since you saw it", and the page refuses too. The page also does if Ann removes the challenge's only approved book while he looks. Pressing again then closes it.

### For the owner to decide
I tried each of these. No rule forbids them, but they could hurt or mislead someone.
- **A disabled admin can come back by an invitation that they sent earlier.** One invited a spare address as an admin, and was then disabled. The link still worked, and the new account disabled the first admin. People lists a pending invitation, but not who sent it.
- **A member can pass for a librarian.** Bo, a confirmed member, renamed himself "Admin" and sent back Ann's book. She read "Sent back by Admin", just as she would if the admin had.
- **Nobody can mend an offensive name.** Bo renamed himself after sharing the win in a closed challenge, and its headline took the new name. Disabling him left it there, and a librarian can't rename someone who has joined.
- **Sending an invitation again can take away its role.** The only way to resend one is the form, whose role starts at "member". Inviting a pending admin again as a member demoted them, with no warning.
- **"Latest on the card" isn't the latest after a change.** Jaws and then Typee were approved for Sea, and then Emma for Classic. A day later, a change added Short to Jaws, which moved it and brought Typee onto the card. The list still had Emma on top, with those moves before it.

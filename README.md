# Reading Challenge Card

This web app runs a library's reading contest. A librarian posts prompts, such as "A book set at sea". Readers log what they finish and tick every prompt that it fits, and someone else approves the ticks. Each book can fill only one prompt, so the app moves a reader's books around to fill as many as it can. The number that they fill is the reader's score.

It's safe to tick freely. An approver can strike out a doubtful tick and approve the rest, and an approved book goes on counting while a change to it waits.

Readers see their card of prompts, their spare books and the standings. The card shows which books moved and where another would still score, and suggests what others read for each prompt. NOTES.md has the detailed rules.

## From an empty start to a first score
The app is written in Stet, so you need the `stet` command, and Node 22.15 or later. Run this in the project's folder:

    ADMIN_EMAIL=you@example.com ADMIN_PASSWORD=only-for-trying-it-out stet run --watch

That starts the app on your own machine, adds an admin with that address and password, and saves everything in the folder data/. It prints each mail in the terminal, and sends none. Wait until it says "Open http://127.0.0.1:8081", and then follow these steps.

1. Open that address, and sign in as `you@example.com` with the password `only-for-trying-it-out`.
2. Press "New challenge". Give it a name, today as its first day and a later last day, and press "Create draft".
3. Type "A book set at sea" under "New prompt", and press "Add prompt". Add any others that you like, and press "Open to readers".
4. Nobody can approve their own book, so you need a second person. Open the same address in a private window, and press "Create an account". Enter `ann@example.com`, the name Ann and a long password, and press "Join".
5. Find "Your code to join" in the terminal. Enter the code from the line below it, and press "Join" again.
6. As Ann, choose the challenge and press "Log a book". Enter a title and an author, tick "A book set at sea", and press "Ask for approval".
7. As the admin, go to the challenge's "Approve" screen, and press "Approve" on Ann's book.
8. Go to "Standings". Ann leads with a score of 1, and her book is on her card.

## Running a challenge
An admin is a librarian who can also give roles. Librarians can read along, but they take no place in the standings.

Librarians can approve books, and so can the members whom they have confirmed. On the People screen, librarians invite, confirm, rename and disable members, and admins give roles. Any admin can rename, demote or disable another. Anyone can join with a mailed code, so to go by invitation only, set `anyone_may_join` to false in share/joining.stet.

A prompt can't be reworded or removed once a book is ticked for it. The Manage screen shows how many books hold each prompt in place, and can list them.

A challenge doesn't close by itself. After its last day, readers can still log what they finished in time and approve each other's books, until a librarian presses "Close challenge" on the Manage screen.

Disabling someone, or lowering their role, withdraws the unaccepted invitations that they were the last to send. That has two limits, so look over the People screen when someone leaves:
- An invitation that has been accepted stands.
- So does one that was sent before the release that added this rule (January 2027), since its sender wasn't recorded. Delete it by hand.

## What counts as a repeat
Titles, authors and prompts are compared without regard to case. A text can't say which language it's in, which sets two limits:
- I, ı, İ and i count as one letter. So "IŞIK" repeats "Işık", as it should, but "Kir" also repeats "Kır".
- Other accents count, even where capitals leave them off, as Greek ones do. So "ΟΔΥΣΣΕΙΑ" is accepted after "Οδύσσεια", and is left to the approver.

Books and prompts that were saved before they counted as repeats stay, with their scores.

## What rests on people
- The app can't tell that two accounts are one person. That rests on the librarian: someone whose second account is confirmed or invited can approve their own books from it.
- Nothing stops a librarian inviting or confirming their own second account, which takes a place. That rests on the library's staff.
- Only the roles at closing count. So a librarian could send back a rival's books and then be made a member, and an admin could take a rival's place away by promoting them. That rests on the library's staff too.
- A repeat under another title, such as "Moby-Dick; or, The Whale" after "Moby-Dick", is left to the approver. The queue shows them the reader's other books.

## Known limits
- The standings stay filtered if they shrink to ten readers during a search, though the search box goes.
- Closing is refused once if the challenge has just gained its first book or lost its last, and works on the next press.
- A sent-back book holds its prompts and dates in place, and the librarian can't tell whom to ask about it.
- A rival can send a book back just before closing, and the warning about waiting books then doesn't count it.
- The queue folds away a repeat whose author is spelled differently, among the books by other authors.
- A member can take a librarian's name, since two people may have the same one.
- Inviting someone again sets their role anew, to the one in the form.
- "Latest on the card" goes by each book's first approval, so approving a change doesn't bring a book to the top.

## What's proved, in short
A rule that's proved holds for every input, and the app can't be released if it doesn't. These are the main ones, and all are about the server:
- A score is the most prompts that a reader's approved books could fill, with each book on one prompt at most. The cards and the standings give that score.
- Approving another book never lowers a score, and never pushes an earlier book off the card.
- A book counts only as it was approved by a librarian or a confirmed member, from an account other than its reader's.
- A closed challenge and its books can't change until a librarian reopens it.
- A strike, or why a book was sent back, can be read only for the reader whom it was saved for.

A few more rules, such as that nobody logs a book twice, aren't proved, but are checked on every save. Whatever is neither proved nor checked is only tested. That includes everything on the page, signing in, invitations, races, restarts and most of who may see what.

The proofs about the server have three limits:
- They take Stet's store and sign-in on trust. That includes the order of approval, which comes from the store's ids.
- They say nothing of a request that panics, which is one that stops on an internal error.
- Where they say that a request is accepted, one of the rules under "What's checked on every save" could still refuse it. That those don't is only tested.

The next three sections have the detail, with the limits on each rule. This command checks it all, in about ten minutes. Some of the tests need Chromium.

    stet prove --thorough && stet test --thorough --scripts

## What's proved, in detail
### The matching
The matching puts books on prompts (share/matching.stet). These hold for any books and ticks:
- It always ends, and never panics.
- A book fills at most one prompt, and only one that it's ticked for.
- No other arrangement of the same books fills more prompts.
- With more books at the end of the list, the score is no lower, and each book that was on the card still is.
- With more ticks on the same books, the score is no lower.

### Cards and standings
From here on, the proofs are about the server and not the page. These hold of each card and each table of standings that it sends (src/card_spec.stet, src/standings_spec.stet):
- They count all of a reader's approved books in that challenge, once each, as they were last approved, and no others. A card lists them in the order of approval.
- The score is the most prompts that those books could fill, and is the number of filled squares.
- Each book on a card is either on one square, which it's ticked for, or is a spare. The spares are the books that added no point to those before them.
- The standings have one row for each reader who has an approved book, with the highest score first, except that librarians come last.
- A librarian has no place. Anyone else's is one more than the number of readers, not counting librarians, who scored higher.
- The order and the places go by the app's own list of librarians, or for a closed challenge, by the list as it was at closing. That the list misses no librarian is only tested.
- A member is never refused a card or the standings, unless the challenge is a draft or doesn't exist.

### What can happen to a card
These are proved in src/no_harm.stet:
- Approving a waiting book never lowers its score, and never pushes an earlier book off it.
- Approving a change that drops no tick never lowers its score, whatever is struck.
- Editing a book, withdrawing a change, sending back a waiting book or change, and clearing junk never alter its squares, which books are spares, or its score.

### Every save
These hold of every save that the server can make (src/rules.stet, src/state.stet):
- Only a librarian or a confirmed member approves a book or a change, or sends one back, and never that account's own. Nobody approves in another's name.
- Only a librarian confirms a member, undoes that, or sets someone else's name.
- A book isn't approved when it's logged. It comes to count with a title, author, day and ticks only when someone else approves those, as its reader asked for them.
- An approver may leave out ticks, but not all of them, and of a change only the added ones. An approved change keeps the book's place in the order of approval.
- Apart from that, only its reader logs, edits or removes a book, or asks for or withdraws a change. Only they or a librarian can undo its approval. If a librarian sends back a book that has a change, the reader gets back the changed version.
- Only its reader alters a book or a change that was sent back, so it can't be approved until they ask again. A librarian can still send back such a change's book.
- The one exception to those two rules is junk: a librarian can remove a disabled reader's change, or their book that isn't approved.
- Books and their changes are touched only while their challenge is open.
- Only librarians change a challenge, and a closed one can only be reopened. Closing it records the list of librarians.
- A prompt that's ticked on either version of a book stays on the card, in the same words, and no two prompts share an id.
- Both versions of every book are within its challenge's dates.

### Approving
The approver's page sends a "review", which is the book as it was shown. These hold of approving a book or a change (src/approvals.stet):
- Only one that waits can be approved. The book then has the review's title, author, day and ticks, less just the ticks that were struck. No other book changes.
- Nothing is struck without a reason, and the strike is saved as private to the reader.
- When the server makes a review, it lists just the prompts that are ticked. That the queue shows the right review for every book and change that waits is only tested.
- While the challenge is open, a librarian's or a confirmed member's approval of another's waiting book or change is accepted, if their review is up to date and they strike nothing.

### Managing a challenge
These are proved in src/manage.stet:
- Opening, closing or deleting a challenge is refused if the challenge's details, stage or prompts have changed since the librarian's page showed them. That it's also refused if a different number of books now wait is only tested.
- Clearing junk is accepted if the challenge is open, and otherwise refused.
- Clearing junk removes all of that challenge's waiting and sent-back books and changes whose readers are disabled, with their reasons. It changes no approved version, no other book and no challenge.

### The books that hold a prompt
These hold of the counts and lists on the Manage screen (src/holders.stet):
- Each prompt gets a count. It's 0 if no version of any book is ticked for the prompt, not even one that was sent back, and otherwise it isn't.
- While the count is 0, an up-to-date request to remove the prompt from an open challenge is accepted, unless it's the only one.
- Each line gives the title, author and status of a version that has the tick, in that challenge. It gives a change only if the approved version lacks the tick.
- No line gives a book or a change of someone else's that was sent back. The server finds every other book that has the tick, but that each of them then appears on a page is only tested.

### People
These are proved in src/account.stet and src/people.stet:
- Confirming a member, undoing that and changing a role change no book and no challenge, so no score changes, and nor do a closed challenge's places.
- Renaming oneself or someone else changes that person's name, at most, and nothing else in the app's own tables. So no score or place changes. That it leaves their address, role and disabled mark alone is only tested.
- A librarian who isn't an admin can rename someone else only if their role is lower. That a member can't use that request rests on Stet's own check of their role.

### Secrets
These are proved in src/privacy.stet and src/access.stet, and leave out what the time of a reply may give away:
- A member who asks for a draft's overview, card, standings or queue gets the same answer as if it didn't exist. The challenges that the server finds for their first screen include no draft.
- A strike, or why a book or a change was sent back, can be read only for the reader whom it was saved for. What it says makes no difference to anyone else's list of books.
- The books that the server finds for a card, the standings, the queue or a reader's own list include none of someone else's that was sent back. That those replies never show a change that was sent back is only tested.

A book's note is no secret. Any member can get it while the book waits or is approved, even if it was written with a change that was then sent back.

## What's checked on every save
These aren't proved. The server tests them as it runs, and refuses a save that would break one.
- Nobody logs a book that they already have in a challenge, or edits one to match another, in either version. Which titles count as the same is only tested, with every letter that has another case. A repeat that an earlier release let in stays, until it's removed or sent back.
- A book has a reason while it's sent back, and at no other time. The reason is saved for its reader, and only they can erase it while the book stays.
- A change that's sent back has a reason too. Only the reader can erase that or a strike, apart from junk, and both go with the book.
- An invitation's recorded sender is the librarian who sent it.
- Someone joins or leaves the list of librarians only if their account's role agrees.

## What's only tested
- Every other valid request is accepted, and does what was asked. Random seasons on the real server, with three people, two challenges and screens that are out of date, are compared with a plain model (src/random_seasons.tests).
- Cards and standings give the right names, and tied readers come in order. The standings and the first screen fill the same squares as the card.
- The queue lists each of a reader's other books. It marks those by the same author, and what a change alters.
- Only librarians get a prompt's count and list, which rests on Stet's own check of their role.
- A count above 0 is the right size. A list has the right names, order, pages and number of books left out.
- A strike names the right prompts, and shows until the book is next saved.
- An invitation goes when its last sender is disabled or demoted, and no other does. Random steps are compared with a plain model (src/invitations.tests).
- Only those who are invited start confirmed.
- Data from three earlier releases opens with its scores, its reasons, its repeats, its invitations and its closed challenges' places (test/upgrade.mjs).
- The matching moves as few books as it can, and reports its moves truly.
- Requests that race take effect one at a time, and a lost reply or a restart does no harm. `--thorough` runs each race about 200 times, with varied timing and order.
- The other rules on who may see what are kept. Each route is tried for leaks of an email address, a draft, its prompts, a book or a change that was sent back, and the reason for that or for a strike. NOTES.md says what others can still work out.
- Accounts work, and so does everything on the page. That includes that it sends the review and the ticks that it showed, counts down the days, and says "Not ticked yet" only for a count of 0.

## The code
- share/ has the matching, which the server and the page both run.
- src/ is the server. Start at saved/ and state.stet for the data, rules.stet for how it may change, and access.stet for who may see and do what. Cards, scores and places are worked out on each request, and never saved.
- site/ is the page, which starts in site/src/app.stet. Its tests are among those in src/, where fixtures.tests has the helpers that they share.
- test/ has the scripts that run the built server, on the largest input and on data from earlier releases.

The page uses Stet's look, data table, sortable list, dialogs, toasts, avatars and icons. It leaves out widgets/tabs, since a challenge's sections are links with addresses of their own, and MultiSelect, since a reader should see every prompt while ticking. It has too few buttons to need widgets/menus, and a legend stands in for tooltips so that it works on a phone. A prompt's list has the table's page buttons without its footer, which would offer other page sizes.

After changing a saved type, run `stet accept` and commit what it writes.

## Putting it online
Stet's support for web pages is still experimental, so try each new release in a browser before readers use it.

For a hosting service, run `stet release --verify --target x86_64-linux-gnu` and then `stet deploy docker`, which adds a Dockerfile and out/backup. Both need Stet's extra tools, which are a separate download. Ship everything in out/. The server is out/main, and it reads these settings from its environment:
- HOST=0.0.0.0 serves other machines, and PORT is 8080 by default. HOSTS lists the names that people call it by, separated by commas, such as notes.example.com or a router's nas.lan or nas.fritz.box. The server refuses any other, apart from an address or a local name such as localhost.
- STET_BEHIND_PROXY=https says that a proxy in front of it handles TLS. With no proxy, as on a local network, set it to `none`. Passwords and cookies then travel unencrypted.
- DATA is the folder that it saves in, which has to be on a disk that lasts. After the first start, set DATA_THERE=1, so that it won't start empty if that disk is missing. Back it up with `out/backup --from FOLDER --to NEW_FOLDER`, and never with cp. Keep the backups on another machine, and take one before each upgrade, since an earlier release may not open data that a later one has saved.
- ADMIN_EMAIL and ADMIN_PASSWORD add an admin. Choose a long password of your own, and use an address that's yours, since its mail can reset the password. If no admin can sign in, a new address adds another.
- SMTP is the mail relay's HOST:PORT, and SMTP_LOGIN is user:password@HOST if it needs a login. MAIL_FROM is the sender's address, and SITE_URL is where a mail's links lead.

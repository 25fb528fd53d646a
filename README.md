# Reading Challenge Card

A reading contest for a library. A librarian posts prompts, such as "A book set at sea". Readers log what they finish and tick every prompt that it fits, and another member approves the ticks. Each book can fill only one prompt, so the app moves a reader's books around to fill as many as it can.

Readers see their card, their spare books and the standings. The card shows which books moved and where another would still score, and suggests what others read for each prompt. NOTES.md has the rules.

## Starting it
It's written in Stet, and needs Node 22.15 or later. Some tests need Chromium.

    ADMIN_EMAIL=you@example.com ADMIN_PASSWORD=… stet run --watch    # serves http://127.0.0.1:8081
    stet prove --thorough && stet test --thorough --scripts          # checks everything

Sign in as the admin, make a challenge, add prompts and open it. Anyone can join with a mailed code, which `stet run` prints. To go by invitation only, see share/joining.stet. On the People screen, librarians invite and disable members, and admins give roles. Any admin can demote or disable another.

## What's proved
Of the matching (share/matching.stet), for any books and ticks, whenever it returns:
- A book fills at most one prompt, and only one that it's ticked for.
- No other arrangement of the same books fills more prompts.
- Adding a book never lowers the score, and never pushes an earlier book off the card.
- The function that picks a reader's books for it keeps only approved ones, and as many as are approved.

Of every change that the server can save (src/state.stet), taking Stet's store on trust:
- No account approves its own book, or approves in another's name.
- A book isn't approved when it's logged, nor after its ticks, title, author or day have changed, until it's approved afresh.
- Only its reader logs, edits or removes a book, and only they or a librarian can undo its approval.
- Books change only while their challenge is open.
- Only librarians change a challenge, and a closed one can only be reopened.

## What's checked on every save
- Nobody has the same book twice in a challenge.
- A ticked prompt stays on the card, in the same words.
- Every book is within its challenge's dates.

## What's only tested
- Finding a reader's books, putting them in the order of approval, and turning the matching into a card and standings. Random seasons on the real server are compared with a brute-force search.
- That the matching ends, moves as few books as it can, and reports its moves truly.
- That an approval is for the ticks that the approver saw, and what happens in a race, after a lost reply and after a restart.
- Who may see what. The reasons for sending books back are also private rows, which one function alone can read.
- Accounts, and everything on the page.

## The code
- share/ has the matching, which the server and the page both run.
- src/ is the server. Start at saved/ for the data, state.stet and rules.stet for how it may change, and access.stet for who may see and do what. Cards and scores are worked out on each request, and never saved.
- site/ is the page, which starts in site/src/app.stet. Its scenes are among the tests in src/.

The page uses Stet's look, data table, sortable list, dialogs, toasts, avatars and icons. It leaves out widgets/tabs, since a challenge's sections are links with addresses of their own, and MultiSelect, since a reader should see every prompt while ticking. It has too few buttons to need widgets/menus, and a legend stands in for tooltips so that it works on a phone.

After changing a saved type, run `stet accept` and commit what it writes.

## Putting it online
Stet's pages are experimental, and `stet doc KNOWN.pages` lists their known bugs.

For a hosting service, run `stet release --verify --target x86_64-linux-gnu` and then `stet deploy docker`, which adds a Dockerfile and out/backup. Ship everything in out/, and give it these settings. `stet doc DEPLOY BACKUPS` has the rest.
- HOST=0.0.0.0 serves other machines, and PORT is 8080 by default. HOSTS lists the names that people call it by, separated by commas, such as notes.example.com or a router's nas.lan or nas.fritz.box. The server refuses any other, apart from an address or a local name such as localhost.
- STET_BEHIND_PROXY=https says that a proxy in front of it handles TLS. With no proxy, as on a local network, set it to `none`. Passwords and cookies then travel unencrypted.
- DATA is the folder that it saves in, which has to be on a disk that lasts. After the first start, set DATA_THERE=1, so that it won't start empty if that disk is missing. Back it up with `out/backup --from FOLDER --to NEW_FOLDER`, and never with cp.
- ADMIN_EMAIL and ADMIN_PASSWORD add an admin. Use an address that's yours, since its mail can reset the password. If no admin can sign in, a new address adds another.
- SMTP is the mail relay's HOST:PORT, and SMTP_LOGIN is user:password@HOST if it needs a login. MAIL_FROM is the sender's address, and SITE_URL is where a mail's links lead.

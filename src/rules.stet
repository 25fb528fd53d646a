// The rules about how saved rows may change, by subject. `State.rules` runs them on every save, and
// saves nothing if one is broken. They don't ask access.stet who may do what, or a slip there would
// also change the rule that should catch it.
//
// `keeps_rule` and `guard_rule` both check a rule as the server runs. With `keeps_rule` and the
// line after it, the rule is also proved of every route and job, so try that first. A rule has
// `guard_rule` only if the prover found no proof of it, and README.md lists those apart.
//
// A row `was` none before it's added, and is `now` none after it's removed.
import server/private_rows { Private }
import server/saved_state { Tx }
import server/store
import ./roles { Role }
import ./saved/book { Book, Reading }
import ./saved/challenge { Challenge, Prompt }
import ./state { State }

fn by_librarian(tx: Tx) -> Bool { tx.role >= Role.librarian.rank() }

// ## Accounts

pub fn check_accounts(before: State, after: State, edit tx: Tx) {
  own_name = after.names.all_changes(before.names, (id, _, _) => may_set_name(id, tx))
  kept_names = tx.keeps_rule("only a librarian can set someone else's name", own_name)
  proved require kept_names

  own_invitations = after.inviters.all_changes(before.inviters, (_, _, now) => may_invite(now, tx))
  tx.guard_rule("only a librarian sends an invitation, and in their own name", own_invitations)

  follows_roles =
    after.librarians.all_changes(before.librarians, (id, _, now) => follows_role(id, now, tx))
  tx.guard_rule("the list of librarians follows their accounts", follows_roles)

  only_librarians = after.confirmed.all_changes(before.confirmed, (_, _, _) => by_librarian(tx))
  kept_confirmed =
    tx.keeps_rule("only a librarian confirms a member, or undoes it", only_librarians)
  proved require kept_confirmed
}

fn may_set_name(member_id: Str, tx: Tx) -> Bool { member_id == tx.user_id or by_librarian(tx) }

fn may_invite(inviter_id: Text?, tx: Tx) -> Bool {
  by_librarian(tx) and (inviter_id is none or inviter_id == tx.user_id)
}

fn follows_role(member_id: Str, listing: ()?, tx: Tx) -> Bool {
  (listing is not none)
    == (tx.members.get(member_id) is some(member) and member.role >= Role.librarian.rank())
}

// ## Challenges

pub fn check_challenges(before: State, after: State, edit tx: Tx) {
  only_librarians = all_challenges(before, after, (_, _) => by_librarian(tx))
  kept_librarians = tx.keeps_rule("only a librarian can change a challenge", only_librarians)
  proved require kept_librarians

  in_order = all_challenges(before, after, (was, now) => stages_in_order(was, now))
  kept_stages =
    tx.keeps_rule("a challenge is never a draft again, nor changed while it's closed", in_order)
  proved require kept_stages

  are_recorded = all_challenges(before, after, (was, now) => records_librarians(was, now, before))
  kept_record = tx.keeps_rule("closing a challenge records who the librarians are", are_recorded)
  proved require kept_record

  same_wording = after.challenges.all_changes(
    before.challenges,
    (id, was, now) => keeps_ticked_prompts(id, was, now, after),
  )
  tx.guard_rule("a prompt that's ticked keeps its wording", same_wording)

  // This one is proved too, but only from a valid State, which `keeps_rule` doesn't assume.
  if not tx.skips_proof {
    proved require if before.is_valid() { same_wording }
  }
}

inline fn all_challenges(
  before: State,
  after: State,
  rule: fn(Challenge?, Challenge?) -> Bool,
) -> Bool {
  after.challenges.all_changes(before.challenges, (_, was, now) => rule(was, now))
}

fn stages_in_order(was: Challenge?, now: Challenge?) -> Bool {
  previous = was else return true
  match previous.stage {
    :draft => true
    :open => now?.stage != :draft
    :closed => now == previous or now == Challenge { ..previous, stage: :open }
  }
}

fn records_librarians(was: Challenge?, now: Challenge?, before: State) -> Bool {
  was?.stage == :closed
    or now?.stage != :closed
    or now?.librarians_at_close == before.librarians.all().keys()
}

fn keeps_ticked_prompts(id: Str, was: Challenge?, now: Challenge?, after: State) -> Bool {
  previous = was else return true
  previous.prompts.all(prompt => not after.is_ticked(id, prompt.id) or has_wording(now, prompt))
}

fn has_wording(now: Challenge?, prompt: Prompt) -> Bool {
  now is some(challenge)
    and challenge.prompts.any(it => it.id == prompt.id and it.text == prompt.text)
}

// ## Books

pub fn check_books(before: State, after: State, edit tx: Tx) {
  while_open = all_books(before, after, (was, now) => is_open(was, before) and is_open(now, before))
  kept_open = tx.keeps_rule("books change only while their challenge is open", while_open)
  proved require kept_open

  own_books = all_but_junk(before, after, tx, (was, now) => only_reader_edits(was, now, tx.user_id))
  kept_own_books =
    tx.keeps_rule("only its reader can log, edit or remove a book, apart from junk", own_books)
  proved require kept_own_books

  stays_back = all_but_junk(before, after, tx, (was, now) => objection_stands(was, now, tx.user_id))
  kept_back = tx.keeps_rule(
    "only its reader can alter a book or a change that was sent back, apart from junk",
    stays_back,
  )
  proved require kept_back

  logged_once = all_books(before, after, (was, now) => adds_no_repeat(was, now, after))
  tx.guard_rule("nobody logs the same book twice in a challenge", logged_once)
}

inline fn all_books(before: State, after: State, rule: fn(Book?, Book?) -> Bool) -> Bool {
  after.books.all_changes(before.books, (_, was, now) => rule(was, now))
}

inline fn all_but_junk(
  before: State,
  after: State,
  tx: Tx,
  rule: fn(Book?, Book?) -> Bool,
) -> Bool {
  all_books(before, after, (was, now) => rule(was, now) or clears_junk(was, now, tx))
}

// The one exception to a reader's hold on their books. A librarian removes a disabled reader's
// change, or their book that isn't approved.
fn clears_junk(was: Book?, now: Book?, tx: Tx) -> Bool {
  book = was else return false
  left: Book? = if book.status is :approved(_) { Book { ..book, change: none } } else { none }
  by_librarian(tx) and now == left and tx.members.get(book.reader_id)?.disabled == true
}

fn is_open(book: Book?, db: State) -> Bool {
  saved = book else return true
  db.challenges.get(saved.challenge_id)?.stage == :open
}

// Anyone else can only decide on a book.
fn only_reader_edits(was: Book?, now: Book?, user_id: Str) -> Bool {
  previous = was else return now is none or now?.reader_id == user_id
  book = now else return previous.reader_id == user_id
  book.reader_id == previous.reader_id
    and book.challenge_id == previous.challenge_id
    and (book.reader_id == user_id
      or (book.note == previous.note
        and (has_same_versions(previous, book)
          or grants_request(previous, book, user_id)
          or hands_back(previous, book))))
}

fn has_same_versions(previous: Book, book: Book) -> Bool {
  book.reading == previous.reading and book.change?.reading == previous.change?.reading
}

// `book` is sent back to its reader, with any change made.
fn hands_back(previous: Book, book: Book) -> Bool {
  book.status is :sent_back and book.reading == previous.latest()
}

fn objection_stands(was: Book?, now: Book?, user_id: Str) -> Bool {
  previous = was else return true
  if previous.reader_id == user_id or now == previous { return true }
  previous.status is not :sent_back
    and (previous.change?.is_sent_back != true or now?.status == :sent_back)
}

// A unique index would stop a release from starting if it saw two saved titles as the same, where
// an earlier one hadn't.
fn adds_no_repeat(was: Book?, now: Book?, after: State) -> Bool {
  book = now else return true
  book.identities().all(
    identity => after.books.count_by(it => it.identity, identity) == 1
      or (was is some(previous) and previous.identities().has(identity))
  )
}

// ## Approvals

pub fn check_approvals(before: State, after: State, edit tx: Tx) {
  by_another = all_books(before, after, (was, now) => approved_by_another(was, now, tx.user_id))
  kept_by_another =
    tx.keeps_rule("nobody approves their own book, or in another's name", by_another)
  proved require kept_by_another

  by_judge =
    all_books(before, after, (was, now) => not is_verdict(was, now) or may_judge(now, before, tx))
  kept_judges = tx.keeps_rule(
    "only a librarian or a confirmed member decides on a book, and never their own",
    by_judge,
  )
  proved require kept_judges

  is_fresh = all_books(before, after, (was, now) => approval_is_fresh(was, now, tx.user_id))
  kept_fresh = tx.keeps_rule("changing a book's ticks needs fresh approval", is_fresh)
  proved require kept_fresh

  stands = all_books(
    before,
    after,
    (was, now) => approval_stands(was, now, tx.user_id) or by_librarian(tx),
  )
  kept_approvals =
    tx.keeps_rule("only its reader or a librarian can undo a book's approval", stands)
  proved require kept_approvals
}

fn approved_by_another(was: Book?, now: Book?, user_id: Str) -> Bool {
  book = now else return true
  :approved(approval) = book.status else return true
  (was?.status == book.status and was?.reading == book.reading)
    or (approval.approver_id == user_id and user_id != book.reader_id)
}

// Whether this save approves the book or its change, or sends it back.
fn is_verdict(was: Book?, now: Book?) -> Bool {
  now is some(book)
    and book.status is not :waiting
    and (was?.status != book.status
      or was?.reading != book.reading
      or (book.change?.is_sent_back == true and was?.change != book.change))
}

fn may_judge(book: Book?, before: State, tx: Tx) -> Bool {
  (by_librarian(tx) or before.confirmed.has(tx.user_id)) and book?.reader_id != tx.user_id
}

// A book that's approved after a save has the title, author, day and ticks that it had before it,
// or those that waited for approval.
fn approval_is_fresh(was: Book?, now: Book?, user_id: Str) -> Bool {
  book = now else return true
  book.status is not :approved(_)
    or was?.reading == book.reading
    or (was is some(previous) and grants_request(previous, book, user_id))
}

fn approval_stands(was: Book?, now: Book?, user_id: Str) -> Bool {
  previous = was else return true
  previous.status is not :approved(_)
    or previous.reader_id == user_id
    or now?.status == previous.status
    or (now is some(book) and grants_request(previous, book, user_id))
}

// The user has approved `book` as its reader had asked, less any ticks that may be struck.
fn grants_request(previous: Book, book: Book, user_id: Str) -> Bool {
  asked = previous.latest()
  ticks = book.reading.ticks
  previous.is_in_queue()
    and book.status is :approved(approval)
    and approval.approver_id == user_id
    and book.change is none
    and book.reading == Reading { ..asked, ticks }
    and ticks.all(id => asked.ticks.has(id))
    and ticks.is_empty() == asked.ticks.is_empty()
    and keeps_what_was_approved(previous, book)
}

// A change keeps the book's place on the card, and only the ticks that it adds can be struck.
fn keeps_what_was_approved(previous: Book, book: Book) -> Bool {
  :approved(first) = previous.status else return true
  book.status is :approved(approval)
    and approval.id == first.id
    and previous.latest().ticks
      .all(id => book.reading.ticks.has(id) or not previous.reading.ticks.has(id))
}

// ## Reasons

pub fn check_reasons(before: State, after: State, edit tx: Tx) {
  own_reasons =
    only_reader_erases(before.objections, after.objections, tx, id => not after.books.has(id))
  tx.guard_rule("while a book stays, only its reader can erase why it was sent back", own_reasons)

  own_strikes = only_reader_erases(before.strikes, after.strikes, tx, id => not after.books.has(id))
  tx.guard_rule("while a book stays, only its reader can erase its strike", own_strikes)

  // An approved book stays when its change is cleared as junk, and only this reason goes then.
  own_change_reasons = only_reader_erases(
    before.change_objections,
    after.change_objections,
    tx,
    id => clears_junk(before.books.get(id), after.books.get(id), tx),
  )
  tx.guard_rule(
    "while a book stays, only its reader can erase why its change was sent back",
    own_change_reasons,
  )
}

// Nobody else removes or replaces a reason, unless `is_excused` is true of its book's id.
inline fn only_reader_erases<T: Equal + Copy + Owned>(
  before: store.Table<Text, Private<T>>,
  after: store.Table<Text, Private<T>>,
  tx: Tx,
  is_excused: fn(Text) -> Bool,
) -> Bool {
  after.all_changes(
    before,
    (id, was, _) => was is none or was?.owner == tx.user_id or is_excused(id),
  )
}

// ## For `State.invariants`

pub fn belongs_in(challenge: Challenge, book: Book) -> Bool {
  fits(challenge, book.reading) and fits(challenge, book.latest())
}

pub fn fits(challenge: Challenge, reading: Reading) -> Bool {
  challenge.details.first_day <= reading.finished_on <= challenge.details.last_day
    and reading.ticks.all(id => challenge.prompts.any(prompt => prompt.id == id))
}

// No two prompts have the same id, and none has one that a later prompt could be given.
pub spec fn has_sound_ids(challenge: Challenge) -> Bool {
  challenge.prompts.all_distinct(prompt => prompt.id)
    and every prompt in challenge.prompts { prompt.id <= challenge.last_prompt_id }
}

pub fn prompt_ids_differ(challenge: Challenge) -> Bool {
  claim result == has_sound_ids(challenge)

  for at, prompt in challenge.prompts {
    if prompt.id > challenge.last_prompt_id { return false }
    if challenge.prompts[..at].any(earlier => earlier.id == prompt.id) { return false }
  }

  true
}

// The tests behind `State.rules`. A row `was` none before it's added, and is `now` none after it's
// removed.
import server/members { Members }
import ./saved/book { Book, Reading }
import ./saved/challenge { Challenge, Prompt }

pub fn stages_in_order(was: Challenge?, now: Challenge?) -> Bool {
  previous = was else return true
  match previous.stage {
    :draft => true
    :open => now?.stage != :draft
    :closed => now == previous or now == Challenge { ..previous, stage: :open }
  }
}

pub fn has_wording(now: Challenge?, prompt: Prompt) -> Bool {
  now is some(challenge)
    and challenge.prompts.any(it => it.id == prompt.id and it.text == prompt.text)
}

// The user has approved `book` as its reader had asked, less any ticks that may be struck.
fn grants_request(previous: Book, book: Book, user_id: Str) -> Bool {
  asked = previous.latest()
  ticks = book.reading.ticks
  previous.is_in_queue()
    and book.status is :approved(approval)
    and approval.approver_id == user_id
    and book.change is none
    and book.reading == Reading { ..asked, ticks }
    and ticks.all(id => asked.ticks.has(id))
    and ticks.is_empty() == asked.ticks.is_empty()
    and keeps_what_was_approved(previous, book)
}

// A change keeps the book's place on the card, and only the ticks that it adds can be struck.
fn keeps_what_was_approved(previous: Book, book: Book) -> Bool {
  :approved(first) = previous.status else return true
  book.status is :approved(approval)
    and approval.id == first.id
    and previous.latest().ticks
      .all(id => book.reading.ticks.has(id) or not previous.reading.ticks.has(id))
}

// `book` is sent back to its reader, with any change made.
fn hands_back(previous: Book, book: Book) -> Bool {
  book.status is :sent_back and book.reading == previous.latest()
}

fn has_same_versions(previous: Book, book: Book) -> Bool {
  book.reading == previous.reading and book.change?.reading == previous.change?.reading
}

// Anyone else can only decide on a book.
pub fn only_reader_edits(was: Book?, now: Book?, user_id: Str) -> Bool {
  previous = was else return now is none or now?.reader_id == user_id
  book = now else return previous.reader_id == user_id
  book.reader_id == previous.reader_id
    and book.challenge_id == previous.challenge_id
    and (book.reader_id == user_id
      or (book.note == previous.note
        and (has_same_versions(previous, book)
          or grants_request(previous, book, user_id)
          or hands_back(previous, book))))
}

pub fn approved_by_another(was: Book?, now: Book?, user_id: Str) -> Bool {
  book = now else return true
  :approved(approval) = book.status else return true
  (was?.status == book.status and was?.reading == book.reading)
    or (approval.approver_id == user_id and user_id != book.reader_id)
}

// Whether this save approves the book or its change, or sends it back.
pub fn is_verdict(was: Book?, now: Book?) -> Bool {
  now is some(book)
    and book.status is not :waiting
    and (was?.status != book.status
      or was?.reading != book.reading
      or (book.change?.is_sent_back == true and was?.change != book.change))
}

// A book that's approved after a save has the title, author, day and ticks that it had before it,
// or those that waited for approval.
pub fn approval_is_fresh(was: Book?, now: Book?, user_id: Str) -> Bool {
  book = now else return true
  book.status is not :approved(_)
    or was?.reading == book.reading
    or (was is some(previous) and grants_request(previous, book, user_id))
}

pub fn approval_stands(was: Book?, now: Book?, user_id: Str) -> Bool {
  previous = was else return true
  previous.status is not :approved(_)
    or previous.reader_id == user_id
    or now?.status == previous.status
    or (now is some(book) and grants_request(previous, book, user_id))
}

pub fn objection_stands(was: Book?, now: Book?, user_id: Str) -> Bool {
  previous = was else return true
  if previous.reader_id == user_id or now == previous { return true }
  previous.status is not :sent_back
    and (previous.change?.is_sent_back != true or now?.status == :sent_back)
}

pub fn clears_junk(was: Book?, now: Book?, accounts: Members) -> Bool {
  book = was else return false
  left: Book? = if book.status is :approved(_) { Book { ..book, change: none } } else { none }
  now == left and accounts.get(book.reader_id)?.disabled == true
}

pub fn belongs_in(challenge: Challenge, book: Book) -> Bool {
  fits(challenge, book.reading) and fits(challenge, book.latest())
}

pub fn fits(challenge: Challenge, reading: Reading) -> Bool {
  challenge.details.first_day <= reading.finished_on <= challenge.details.last_day
    and reading.ticks.all(id => challenge.prompts.any(prompt => prompt.id == id))
}

// No two prompts have the same id, and none has one that a later prompt could be given.
pub spec fn has_sound_ids(challenge: Challenge) -> Bool {
  challenge.prompts.all_distinct(prompt => prompt.id)
    and every prompt in challenge.prompts { prompt.id <= challenge.last_prompt_id }
}

pub fn prompt_ids_differ(challenge: Challenge) -> Bool {
  claim result == has_sound_ids(challenge)

  for at, prompt in challenge.prompts {
    if prompt.id > challenge.last_prompt_id { return false }
    if challenge.prompts[..at].any(earlier => earlier.id == prompt.id) { return false }
  }

  true
}

// The tests behind `State.rules`. A row `was` none before it's added, and is `now` none after it's
// removed.
import server/members { Members }
import ./saved/book { Book, Reading }
import ./saved/challenge { Challenge, Prompt }

pub fn stages_in_order(was: Challenge?, now: Challenge?) -> Bool {
  previous = was else return true
  match previous.stage {
    :draft => true
    :open => now?.stage != :draft
    :closed => now == previous or now == Challenge { ..previous, stage: :open }
  }
}

pub fn has_wording(now: Challenge?, prompt: Prompt) -> Bool {
  now is some(challenge)
    and challenge.prompts.any(it => it.id == prompt.id and it.text == prompt.text)
}

// `book` is approved as its reader had asked, less any ticks that may be struck.
fn grants_request(previous: Book, book: Book) -> Bool {
  asked = previous.reading
  ticks = book.reading.ticks
  previous.status is :waiting
    and book.status is :approved(_)
    and book.reading == Reading { ..asked, ticks }
    and ticks.all(id => asked.ticks.has(id))
    and ticks.is_empty() == asked.ticks.is_empty()
}

// Anyone else can only decide on a book.
pub fn only_reader_edits(was: Book?, now: Book?, user_id: Str) -> Bool {
  previous = was else return now is none or now?.reader_id == user_id
  book = now else return previous.reader_id == user_id
  book.reader_id == previous.reader_id
    and book.challenge_id == previous.challenge_id
    and (book.reader_id == user_id
      or (book.note == previous.note
        and (book.reading == previous.reading or grants_request(previous, book))))
}

pub fn approved_by_another(was: Book?, now: Book?, user_id: Str) -> Bool {
  book = now else return true
  :approved(approval) = book.status else return true
  was?.status == book.status or (approval.approver_id == user_id and user_id != book.reader_id)
}

// Whether this change approves the book or sends it back.
pub fn is_verdict(was: Book?, now: Book?) -> Bool {
  now is some(book) and book.status is not :waiting and was?.status != book.status
}

// A book that's approved after a save has the title, author, day and ticks that it had before it,
// or those that waited for approval.
pub fn approval_is_fresh(was: Book?, now: Book?) -> Bool {
  book = now else return true
  book.status is not :approved(_)
    or was?.reading == book.reading
    or (was is some(previous) and grants_request(previous, book))
}

pub fn approval_stands(was: Book?, now: Book?, user_id: Str) -> Bool {
  previous = was else return true
  previous.status is not :approved(_)
    or previous.reader_id == user_id
    or now?.status == previous.status
}

pub fn objection_stands(was: Book?, now: Book?, user_id: Str) -> Bool {
  previous = was else return true
  previous.status is not :sent_back or previous.reader_id == user_id or now == previous
}

pub fn clears_junk(was: Book?, now: Book?, accounts: Members) -> Bool {
  book = was else return false
  now is none and book.status is not :approved(_) and accounts.get(book.reader_id)?.disabled == true
}

pub fn belongs_in(challenge: Challenge, book: Book) -> Bool {
  challenge.details.first_day <= book.reading.finished_on <= challenge.details.last_day
    and book.reading.ticks.all(id => challenge.prompts.any(prompt => prompt.id == id))
}

// No two prompts have the same id, and none has one that a later prompt could be given.
pub spec fn has_sound_ids(challenge: Challenge) -> Bool {
  challenge.prompts.all_distinct(prompt => prompt.id)
    and every prompt in challenge.prompts { prompt.id <= challenge.last_prompt_id }
}

pub fn prompt_ids_differ(challenge: Challenge) -> Bool {
  claim result == has_sound_ids(challenge)

  for at, prompt in challenge.prompts {
    if prompt.id > challenge.last_prompt_id { return false }
    if challenge.prompts[..at].any(earlier => earlier.id == prompt.id) { return false }
  }

  true
}

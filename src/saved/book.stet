// A book that a reader has logged, as it's saved.
import time
import server/store
import ../spelling
import ./challenge { PromptText }

pub const max_books = 200  // for each reader, in each challenge

pub type BookTitle = Text
  where not it.is_blank() and it.char_count() <= 150, "Enter a title of up to 150 characters."

pub type Author = Text
  where not it.is_blank() and it.char_count() <= 100, "Enter an author of up to 100 characters."

pub type Note = Text where it.char_count() <= 500, "Keep the note to 500 characters."

// All that an approval vouches for. `ticks` has the ids of prompts, from the lowest up.
pub data Reading { title: BookTitle, author: Author, finished_on: time.Date, ticks: List<Int> }

// A book that's approved later has a later `id`, even in the same millisecond. Approving a change
// keeps the `id`, and so the book's place in the card's order.
pub data Approval { id: Text, approver_id: Text, at: Moment }

pub type Status = waiting | approved(Approval) | sent_back

// What a reader wants an approved book to become. It counts for nothing until it's approved.
pub data Change { reading: Reading, is_sent_back: Bool = false }

pub data Book {
  challenge_id: Text,
  reader_id: Text,
  reading: Reading,
  note: Note = "",
  status: Status = :waiting,
  change: Change? = none,
} where change is none or status is :approved(_)

// The book as its reader wants it. A further edit starts from this, and an approver decides on it.
pub fn Book.latest(self) -> read Reading {
  claim identical(result, @change?.reading else @reading)

  if @change is some(change) { change.reading } else { @reading }
}

pub fn Book.has_waiting_change(self) -> Bool { @change?.is_sent_back == false }

pub fn Book.is_in_queue(self) -> Bool { @status is :waiting or @has_waiting_change() }

pub type Reason = Text
  where not it.is_blank() and it.char_count() <= 500, "Say why, in up to 500 characters."

// Who sent a book or a change back, and why.
pub data Objection { member_id: Text, reason: Reason }

// Who struck out some of a book's ticks, and why. The prompts may be reworded or removed
// afterwards, so this has their words and not their ids.
pub data Strike { member_id: Text, prompts: List<PromptText>, reason: Reason }

pub fn Reading.without(self, struck: [Int]) -> Reading {
  claim result == Reading { ..self, ticks: result.ticks }
  claim every id: Int {
    result.ticks.has(id) == (@ticks.has(id) and not struck.has(id))
  }

  Reading { ..self, ticks: @ticks.filter(id => not struck.has(id)) }
}

// This is the same for "Moby-Dick" by "H. Melville" and "moby dick" by "h melville".
pub fn Reading.identity(self) -> Text {
  "{spelling.loose_key_of(@title)} {spelling.loose_key_of(@author)}"
}

// Two rows that share any of these are one book that was logged twice, and could fill two prompts.
pub fn Book.identities(self) -> List<(Text, Text, Text)> {
  var keys: List<Text> = [@reading.identity()]
  if @change is some(change) and not keys.has(change.reading.identity()) {
    keys.push(change.reading.identity())
  }

  keys.map(key => (@challenge_id, @reader_id, key))
}

// Each key begins with a challenge's id. A book is found by its change's ticks and identity too.
pub data BookIndexes {
  challenge: store.Index<Text>,
  waiting: store.Index<Text>,
  reader: store.Index<(Text, Text)>,
  tick: store.Index<(Text, Int)>,
  identity: store.Index<(Text, Text, Text)>,
}

pub BookIndexes is store.Indexes<Text, Book> {
  fn add_keys(edit self, _id: Text, book: Book) {
    // These tell proofs which books each index finds.
    claim every id: Text {
      @challenge.has(id) == ((old @challenge).has(id) or id == book.challenge_id)
    }

    claim every id: Text {
      @waiting.has(id)
        == ((old @waiting).has(id) or (id == book.challenge_id and book.is_in_queue()))
    }

    claim every ids: (Text, Text) {
      @reader.has(ids) == ((old @reader).has(ids) or ids == (book.challenge_id, book.reader_id))
    }

    claim every ids: (Text, Int) {
      @tick.has(ids)
        == ((old @tick).has(ids)
          or (ids.0 == book.challenge_id
            and (book.reading.ticks.has(ids.1) or book.latest().ticks.has(ids.1))))
    }

    @challenge.add(book.challenge_id)
    if book.is_in_queue() { @waiting.add(book.challenge_id) }
    @reader.add((book.challenge_id, book.reader_id))
    add_ticks(edit @tick, book.challenge_id, book.reading.ticks)
    if book.change is some(change) {
      add_ticks(edit @tick, book.challenge_id, change.reading.without(book.reading.ticks).ticks)
    }

    for identity in book.identities() { @identity.add(identity) }
  }
}

fn add_ticks(edit index: store.Index<(Text, Int)>, challenge_id: Str, ticks: [Int]) {
  claim every ids: (Text, Int) {
    index.has(ids) == ((old index).has(ids) or (ids.0 == challenge_id and ticks.has(ids.1)))
  }

  for prompt_id in ticks { index.add((challenge_id, prompt_id)) }
}

// A book that a reader has logged, as it's saved.
import time
import server/store
import ../spelling
import ./challenge { PromptText }

pub const max_books = 200  // for each reader, in each challenge

pub type BookTitle = Text
  where not it.is_blank() and it.char_count() <= 150, "Enter a title of up to 150 characters."

pub type Author = Text
  where not it.is_blank() and it.char_count() <= 100, "Enter an author of up to 100 characters."

pub type Note = Text where it.char_count() <= 500, "Keep the note to 500 characters."

// All that an approval vouches for. `ticks` has the ids of prompts, from the lowest up.
pub data Reading { title: BookTitle, author: Author, finished_on: time.Date, ticks: List<Int> }

// A later approval has a later `id`, even in the same millisecond.
pub data Approval { id: Text, approver_id: Text, at: Moment }

pub type Status = waiting | approved(Approval) | sent_back

pub data Book {
  challenge_id: Text,
  reader_id: Text,
  reading: Reading,
  note: Note = "",
  status: Status = :waiting,
}

pub type Reason = Text
  where not it.is_blank() and it.char_count() <= 500, "Say why, in up to 500 characters."

// Who sent a book back, and why.
pub data Objection { member_id: Text, reason: Reason }

// Who struck out some of a book's ticks, and why. The prompts may be reworded or removed
// afterwards, so this has their words and not their ids.
pub data Strike { member_id: Text, prompts: List<PromptText>, reason: Reason }

pub fn Reading.without(self, struck: [Int]) -> Reading {
  Reading { ..self, ticks: @ticks.filter(id => not struck.has(id)) }
}

// This is the same for "Moby-Dick" by "H. Melville" and "moby dick" by "h melville".
pub fn Reading.identity(self) -> Text {
  "{spelling.loose_key_of(@title)} {spelling.loose_key_of(@author)}"
}

// Two rows that share this are one book that was logged twice, and could fill two prompts.
pub fn Book.identity(self) -> (Text, Text, Text) {
  (@challenge_id, @reader_id, @reading.identity())
}

// Each key begins with a challenge's id.
pub data BookIndexes {
  challenge: store.Index<Text>,
  waiting: store.Index<Text>,
  reader: store.Index<(Text, Text)>,
  tick: store.Index<(Text, Int)>,
  identity: store.Index<(Text, Text, Text)>,
}

pub BookIndexes is store.Indexes<Text, Book> {
  fn add_keys(edit self, _id: Text, book: Book) {
    // These tell proofs which books each index finds.
    claim every id: Text {
      @challenge.has(id) == ((old @challenge).has(id) or id == book.challenge_id)
    }

    claim every id: Text {
      @waiting.has(id)
        == ((old @waiting).has(id) or (id == book.challenge_id and book.status is :waiting))
    }

    claim every ids: (Text, Text) {
      @reader.has(ids) == ((old @reader).has(ids) or ids == (book.challenge_id, book.reader_id))
    }

    claim every ids: (Text, Int) {
      @tick.has(ids)
        == ((old @tick).has(ids) or (ids.0 == book.challenge_id and book.reading.ticks.has(ids.1)))
    }

    @challenge.add(book.challenge_id)
    if book.status is :waiting { @waiting.add(book.challenge_id) }
    @reader.add((book.challenge_id, book.reader_id))
    for prompt_id in book.reading.ticks { @tick.add((book.challenge_id, prompt_id)) }
    @identity.add(book.identity())
  }
}

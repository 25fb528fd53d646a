// Reads an OwnBook, so that no screen has to work out which version its fields describe.
import ../../src/books { Feedback, OwnBook, Progress, Remark }
import ../../src/saved/book { Reading }

pub data Version { reading: Reading, progress: Progress }

// The book as it stands, with nothing of any change.
pub fn current(book: OwnBook) -> Version {
  approved = book.replaces else return latest(book)
  Version { reading: approved.reading, progress: :approved(approved.approver) }
}

pub fn change(book: OwnBook) -> Version? {
  if book.replaces is none { none } else { latest(book) }
}

fn latest(book: OwnBook) -> Version {
  entry = book.entry
  reading = Reading {
    title: entry.title,
    author: entry.author,
    finished_on: entry.finished_on,
    ticks: entry.ticks,
  }

  Version { reading, progress: book.progress }
}

// A book that's approved goes on counting, whatever becomes of its change.
pub fn counts(book: OwnBook) -> Bool { current(book).progress is :approved(_) }

// Why the book or its change is sent back, if it is.
pub fn why_sent_back(book: OwnBook) -> Remark? {
  :sent_back(member, reason) = book.progress else return none
  Remark { member, reason }
}

pub fn feedback(book: OwnBook) -> Feedback {
  Feedback { progress: book.progress, struck: book.struck, change_remark: book.change_remark }
}

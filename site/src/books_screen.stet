// All that a reader has logged in a challenge, and where each book stands.
import calls
import icons { Icon }
import locale
import time
import widgets/dialog
import ../../src/books { OwnBook, Progress }
import ../../src/cards { Card }
import ../../src/challenges { Overview }
import ../../src/saved/challenge { Prompt }
import ./book_parts { BookLine, Remarks, TickList }
import ./challenge_layout { ChallengeLayout }
import ./layout { Empty }

view BooksScreen(id: Text) at "/challenges/{id}/books" in ChallengeLayout {
  live overview = await Server.challenges.overview(id)
  live mine = await Server.books.mine(id)
  live card = await Server.cards.get(id)

  if @mine.is_empty() {
    <Empty title="No books yet">
      "When you finish a book, log it and tick every prompt that it fits."
    </Empty>
  }
  <ul class="list">
    for book in @mine {
      <BookRow id={id} book={book} card={@card} overview={@overview}/>
    }
  </ul>
}

view BookRow(id: Text, book: OwnBook, card: Card, overview: Overview) {
  live entry = book.entry
  live title = book.replaces?.reading.title else @entry.title
  live filling = card.squares.first_where(
    it => it.book is some(n) and card.books[n].review.id == book.id
  )?.prompt
  live decision = calls.deciding_on(book)

  action remove() {
    skip if running

    counts = book.progress is :approved(_) or book.replaces is not none
    detail = if counts { "Your score may go down." } else { "" }
    if await dialog.confirm(
      "Remove “{@title}”?",
      detail: detail,
      accept: "Remove it",
      is_destructive: true,
    ) {
      await Server.books.remove(@decision.seen)
    }
  }

  <li>
    <BookLine title={@title} author={book.replaces?.reading.author else @entry.author}>
      if book.replaces is some(approved) {
        <TickList ticks={approved.reading.ticks} prompts={overview.prompts} filling={@filling?.id}/>
        <Facts
          progress={:approved(approved.approver)}
          finished_on={approved.reading.finished_on}
          filling={@filling}
        />
        <div class="change">
          <p>
            "Your change: "
            <cite>{@entry.title}</cite>
            <span class="muted">" by {@entry.author}"</span>
          </p>
          <TickList ticks={@entry.ticks} prompts={overview.prompts}/>
          <Facts progress={book.progress} finished_on={@entry.finished_on}/>
          if overview.stage is :open {
            <button
              class="small"
              aria-label="Withdraw the change to {@title}"
              on.click={await Server.books.withdraw_change(@decision.seen)}
            >
              "Withdraw the change"
            </button>
          }
        </div>
      } else {
        <TickList ticks={@entry.ticks} prompts={overview.prompts} filling={@filling?.id}/>
        <Facts progress={book.progress} finished_on={@entry.finished_on} filling={@filling}/>
      }
      <Remarks book={book}/>
    </BookLine>
    if overview.stage is :open {
      <span class="row">
        <a class="button small" href="/challenges/{id}/books/{book.id}" aria-label="Edit {@title}">
          "Edit"
        </a>
        <button class="ghost icon small" aria-label="Remove {@title}" on.click={remove()}>
          <Icon name={icons.trash_2}/>
        </button>
      </span>
    }
  </li>
}

// Where one version of a book stands.
view Facts(progress: Progress, finished_on: time.Date, filling: Prompt? = none) {
  <p class="row facts">
    match progress {
      :waiting => <span class="status warning">"Waiting for approval"</span>
      :approved(approver) => {
        <span class="status success">
          if filling is some(prompt) { "Fills “{prompt.text}”" } else { "Spare" }
        </span>
        <span class="muted">"Approved by {approver}"</span>
      }
      :sent_back(member, _) => <span class="status danger">"Sent back by {member}"</span>
    }
    <span class="muted">"Finished {locale.date(finished_on)}"</span>
  </p>
  if progress is :sent_back(_, reason) { <blockquote>{reason}</blockquote> }
}

// All that a reader has logged in a challenge, and where each book stands.
import calls
import icons { Icon }
import locale
import widgets/dialog
import ../../src/books { OwnBook }
import ../../src/cards { Card }
import ../../src/challenges { Overview }
import ./book_parts { BookLine, StrikeNotice, TickList }
import ./challenge_layout { ChallengeLayout }
import ./layout { Empty }

view BooksScreen(id: Text) at "/challenges/{id}/books" in ChallengeLayout {
  live overview = await Server.challenges.overview(id)
  live mine = await Server.books.mine(id)
  live card = await Server.cards.get(id)

  if @mine.is_empty() {
    <Empty title="No books yet">
      "When you finish a book, log it and tick every prompt that it fits."
    </Empty>
  }
  <ul class="list">
    for book in @mine {
      <BookRow id={id} book={book} card={@card} overview={@overview}/>
    }
  </ul>
}

view BookRow(id: Text, book: OwnBook, card: Card, overview: Overview) {
  live entry = book.entry
  live filling = card.squares.first_where(
    it => it.book is some(n) and card.books[n].review.id == book.id
  )?.prompt
  live decision = calls.deciding_on(book)

  action remove() {
    skip if running

    detail = if book.progress is :approved(_) { "Your score may go down." } else { "" }
    if await dialog.confirm(
      "Remove “{@entry.title}”?",
      detail: detail,
      accept: "Remove it",
      is_destructive: true,
    ) {
      await Server.books.remove(@decision.seen)
    }
  }

  <li>
    <BookLine title={@entry.title} author={@entry.author}>
      <TickList ticks={@entry.ticks} prompts={overview.prompts} filling={@filling?.id}/>
      <p class="row facts">
        match book.progress {
          :waiting => <span class="status warning">"Waiting for approval"</span>
          :approved(approver) => {
            <span class="status success">
              if @filling is some(prompt) { "Fills “{prompt.text}”" } else { "Spare" }
            </span>
            <span class="muted">"Approved by {approver}"</span>
          }
          :sent_back(member, _) => <span class="status danger">"Sent back by {member}"</span>
        }
        <span class="muted">"Finished {locale.date(@entry.finished_on)}"</span>
      </p>
      if book.progress is :sent_back(_, reason) { <blockquote>{reason}</blockquote> }
      if book.struck is some(struck) { <StrikeNotice struck={struck}/> }
    </BookLine>
    if overview.stage is :open {
      <span class="row">
        <a
          class="button small"
          href="/challenges/{id}/books/{book.id}"
          aria-label="Edit {@entry.title}"
        >
          "Edit"
        </a>
        <button class="ghost icon small" aria-label="Remove {@entry.title}" on.click={remove()}>
          <Icon name={icons.trash_2}/>
        </button>
      </span>
    }
  </li>
}

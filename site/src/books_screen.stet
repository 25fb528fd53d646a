// All that a reader has logged in a challenge, and where each book stands.
import calls
import icons { Icon }
import locale
import widgets/dialog
import ../../src/books { OwnBook }
import ../../src/cards { Card }
import ../../src/challenges { Overview }
import ../../src/saved/challenge { Prompt }
import ./book_parts { BookLine, Remarks, TickList }
import ./challenge_layout { ChallengeLayout }
import ./layout { Empty }
import ./own_book { Version }

view BooksScreen(id: Text) at "/challenges/{id}/books" in ChallengeLayout {
  live overview = await Server.challenges.overview(id)
  live mine = await Server.books.mine(id)
  live card = await Server.cards.get(id)

  if @mine.is_empty() {
    <Empty title="No books yet">
      "When you finish a book, log it and tick every prompt that it fits."
    </Empty>
  }
  <ul class="list">
    for book in @mine {
      <BookRow id={id} book={book} card={@card} overview={@overview}/>
    }
  </ul>
}

view BookRow(id: Text, book: OwnBook, card: Card, overview: Overview) {
  live current = own_book.current(book)
  live title = @current.reading.title
  live filling = card.squares.first_where(
    it => it.book is some(n) and card.books[n].review.id == book.id
  )?.prompt
  live decision = calls.deciding_on(book)

  action remove() {
    skip if running

    detail = if own_book.counts(book) { "Your score may go down." } else { "" }
    if await dialog.confirm(
      "Remove “{@title}”?",
      detail: detail,
      accept: "Remove it",
      is_destructive: true,
    ) {
      await Server.books.remove(@decision.seen)
    }
  }

  <li>
    <BookLine title={@title} author={@current.reading.author}>
      <Facts version={@current} prompts={overview.prompts} filling={@filling}/>
      if own_book.change(book) is some(change) {
        <div class="change">
          <p>
            "Your change: "
            <cite>{change.reading.title}</cite>
            <span class="muted">" by {change.reading.author}"</span>
          </p>
          <Facts version={change} prompts={overview.prompts}/>
          if overview.stage is :open {
            <button
              class="small"
              aria-label="Withdraw the change to {@title}"
              on.click={await Server.books.withdraw_change(@decision.seen)}
            >
              "Withdraw the change"
            </button>
          }
        </div>
      }
      <Remarks book={book}/>
    </BookLine>
    if overview.stage is :open {
      <span class="row">
        <a class="button small" href="/challenges/{id}/books/{book.id}" aria-label="Edit {@title}">
          "Edit"
        </a>
        <button class="ghost icon small" aria-label="Remove {@title}" on.click={remove()}>
          <Icon name={icons.trash_2}/>
        </button>
      </span>
    }
  </li>
}

// The ticks of one version of a book, and where it stands.
view Facts(version: Version, prompts: List<Prompt>, filling: Prompt? = none) {
  <TickList ticks={version.reading.ticks} prompts={prompts} filling={filling?.id}/>
  <p class="row facts">
    match version.progress {
      :waiting => <span class="status warning">"Waiting for approval"</span>
      :approved(approver) => {
        <span class="status success">
          if filling is some(prompt) { "Fills “{prompt.text}”" } else { "Spare" }
        </span>
        <span class="muted">"Approved by {approver}"</span>
      }
      :sent_back(member, _) => <span class="status danger">"Sent back by {member}"</span>
    }
    <span class="muted">"Finished {locale.date(version.reading.finished_on)}"</span>
  </p>
  if version.progress is :sent_back(_, reason) { <blockquote>{reason}</blockquote> }
}

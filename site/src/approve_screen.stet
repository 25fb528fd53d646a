// Other people's books that wait for approval.
import calls
import icons { Icon }
import locale
import widgets/toasts
import ../../src/approvals { OtherBook, Request }
import ../../src/challenges
import ./book_parts { BookLine }
import ./challenge_layout { ChallengeLayout }
import ./layout { Empty }
import ./send_back { SendBackButton }

view ApproveScreen(id: Text, after: Text? = none) at "/challenges/{id}/approve" in ChallengeLayout {
  live overview = await Server.challenges.overview(id)
  live queue = await Server.approvals.queue(id, after)

  if @overview.stage != :open {
    <Empty title="This challenge isn't open">"Books can only be approved while it is."</Empty>
  } else if @overview.to_approve == 0 {
    <Empty title={if @overview.may_judge { "Nothing to approve" } else { "Nothing is waiting" }}>
      "When someone else logs a book, you can see its ticks here."
    </Empty>
  } else {
    if @overview.may_judge {
      <p class="muted">
        "Approve a book if it fits every prompt that's ticked, and isn't a repeat. Otherwise, send it back and say why."
      </p>
    }
    <ul class="requests">
      for request in @queue.requests key request.review.id {
        <RequestCard request={request} may_judge={@overview.may_judge}/>
      }
    </ul>
    <nav class="row" aria-label="Pages">
      if after is not none { <a href="/challenges/{id}/approve">"Earliest books"</a> }
      if @queue.next is some(next) {
        <a class="end" href="/challenges/{id}/approve?after={next}">"Later books"</a>
      }
    </nav>
  }
}

view RequestCard(request: Request, may_judge: Bool) {
  live review = request.review
  live reading = @review.reading
  live decision = calls.deciding_on(@review)

  <li class="card">
    <BookLine title={@reading.title} author={@reading.author}>
      <p class="muted">"{request.reader} finished it on {locale.date(@reading.finished_on)}"</p>
    </BookLine>
    <ul class="claimed" aria-label="Ticked prompts">
      for prompt in @review.prompts {
        <li>
          <Icon name={icons.square_check}/>
          <span>{prompt.text}<small class="muted">{prompt.hint}</small></span>
        </li>
      }
    </ul>
    if not @review.note.is_blank() { <blockquote>{@review.note}</blockquote> }
    <OtherBooks reader={request.reader} books={request.others}/>
    if may_judge {
      <div class="row verdicts">
        <button
          class="approve"
          aria-label="Approve {request.reader}'s {@reading.title}"
          on.click={
            thanks: Text = "You approved {request.reader}'s book."
            await Server.approvals.approve(@decision.seen)
            toasts.show(thanks, kind: :success)
          }
        >
          <Icon name={icons.stamp}/>
          "Approve"
        </button>
        <SendBackButton reader={request.reader} review={@review}/>
      </div>
    } else {
      <p class="muted verdicts">"To approve books, ask a librarian to confirm you."</p>
    }
  </li>
}

view OtherBooks(reader: Str, books: List<OtherBook>) {
  live alike = books.filter(book => book.has_same_author)
  live rest = books.filter(book => not book.has_same_author)

  if not @alike.is_empty() {
    <div class="same-author">
      <p class="status warning">"{reader} also has, by this author:"</p>
      <TitleList books={@alike}/>
    </div>
  }
  if not @rest.is_empty() {
    <details>
      <summary>"{reader}'s books by other authors ({@rest.size})"</summary>
      <TitleList books={@rest}/>
    </details>
  }
}

view TitleList(books: List<OtherBook>) {
  <ul class="titles">
    for i, book in books key i {
      <li><cite>{book.title}</cite><span class="muted">" by {book.author}"</span></li>
    }
  </ul>
}

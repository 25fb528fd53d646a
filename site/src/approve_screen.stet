// Other people's books that wait for approval.
import calls
import icons { Icon }
import locale
import widgets/toasts
import ../../src/approvals { Request }
import ../../src/challenges
import ./book_parts { BookLine }
import ./challenge_layout { ChallengeLayout }
import ./layout { Empty }
import ./send_back { SendBackButton }

view ApproveScreen(id: Text, after: Text? = none) at "/challenges/{id}/approve" in ChallengeLayout {
  live overview = await Server.challenges.overview(id)
  live queue = await Server.approvals.queue(id, after)

  if @overview.stage != :open {
    <Empty title="This challenge isn't open">"Books can only be approved while it is."</Empty>
  } else if @overview.to_approve == 0 {
    <Empty title={if @overview.may_judge { "Nothing to approve" } else { "Nothing is waiting" }}>
      "When someone else logs a book, you can see its ticks here."
    </Empty>
  } else {
    if @overview.may_judge {
      <p class="muted">
        "Approve a book if it fits every prompt that's ticked. If it doesn't, send it back and say why."
      </p>
    }
    <ul class="requests">
      for request in @queue.requests key request.review.id {
        <RequestCard request={request} may_judge={@overview.may_judge}/>
      }
    </ul>
    <nav class="row" aria-label="Pages">
      if after is not none { <a href="/challenges/{id}/approve">"Earliest books"</a> }
      if @queue.next is some(next) {
        <a class="end" href="/challenges/{id}/approve?after={next}">"Later books"</a>
      }
    </nav>
  }
}

view RequestCard(request: Request, may_judge: Bool) {
  live review = request.review
  live reading = @review.reading
  live decision = calls.deciding_on(@review)

  <li class="card">
    <BookLine title={@reading.title} author={@reading.author}>
      <p class="muted">"{request.reader} finished it on {locale.date(@reading.finished_on)}"</p>
    </BookLine>
    <ul class="claimed" aria-label="Ticked prompts">
      for prompt in @review.prompts {
        <li>
          <Icon name={icons.square_check}/>
          <span>{prompt.text}<small class="muted">{prompt.hint}</small></span>
        </li>
      }
    </ul>
    if not @review.note.is_blank() { <blockquote>{@review.note}</blockquote> }
    if may_judge {
      <div class="row verdicts">
        <button
          class="approve"
          aria-label="Approve {request.reader}'s {@reading.title}"
          on.click={
            thanks: Text = "You approved {request.reader}'s book."
            await Server.approvals.approve(@decision.seen)
            toasts.show(thanks, kind: :success)
          }
        >
          <Icon name={icons.stamp}/>
          "Approve"
        </button>
        <SendBackButton reader={request.reader} review={@review}/>
      </div>
    } else {
      <p class="muted verdicts">"To approve books, ask a librarian to confirm you."</p>
    }
  </li>
}

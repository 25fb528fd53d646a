// Other people's books and changes that wait for approval.
import calls
import icons { Icon }
import locale
import widgets/toasts
import ../../src/approvals { OtherBook, Request }
import ../../src/challenges
import ../../src/saved/book { Reading, Reason }
import ../../src/saved/challenge { Prompt }
import ./book_parts { BookLine }
import ./challenge_layout { ChallengeLayout }
import ./layout { Empty }
import ./send_back { SendBackButton }

view ApproveScreen(id: Text, after: Text? = none) at "/challenges/{id}/approve" in ChallengeLayout {
  live overview = await Server.challenges.overview(id)
  live queue = await Server.approvals.queue(id, after)

  if @overview.stage != :open {
    <Empty title="This challenge isn't open">"Books can only be approved while it is."</Empty>
  } else if @overview.to_approve == 0 {
    <Empty title={if @overview.may_judge { "Nothing to approve" } else { "Nothing is waiting" }}>
      "When someone else logs a book, you can see its ticks here."
    </Empty>
  } else {
    if @overview.may_judge {
      <p class="muted">
        "Strike out any tick that doesn't fit, and approve the rest. If none fits, or the book is a repeat, send it back and say why."
      </p>
    }
    <ul class="requests">
      for request in @queue.requests key request.review.id {
        <RequestCard request={request} prompts={@overview.prompts} may_judge={@overview.may_judge}/>
      }
    </ul>
    <nav class="row" aria-label="Pages">
      if after is not none { <a href="/challenges/{id}/approve">"Earliest books"</a> }
      if @queue.next is some(next) {
        <a class="end" href="/challenges/{id}/approve?after={next}">"Later books"</a>
      }
    </nav>
  }
}

view RequestCard(request: Request, prompts: List<Prompt>, may_judge: Bool) {
  live review = request.review
  live reading = @review.reading
  live decision = calls.deciding_on(@review)
  live added = @reading.ticks.filter(id => @review.replaces?.ticks.has(id) != true)
  live dropped = prompts.filter(
    it => @review.replaces?.ticks.has(it.id) == true and not @reading.ticks.has(it.id)
  )
  var marked: List<Int> = []

  // The reader may untick a prompt after it's marked here.
  live struck = @marked.filter(id => @added.has(id))

  fn approve(reason: Reason?) {
    what = if @review.replaces is none { "book" } else { "change" }
    thanks: Text = "You approved {request.reader}'s {what}."
    await Server.approvals.approve(@decision.seen, @struck, reason)
    toasts.show(thanks, kind: :success)
  }

  <li class="card">
    <BookLine title={@reading.title} author={@reading.author}>
      <p class="muted">"{request.reader} finished it on {locale.date(@reading.finished_on)}"</p>
    </BookLine>
    if @review.replaces is some(approved) { <Alterations was={approved} now={@reading}/> }
    <ul class="claimed" aria-label="Ticked prompts">
      for prompt in @review.prompts {
        <Tick
          prompt={prompt}
          book="{request.reader}'s {@reading.title}"
          is_added={@review.replaces is not none and @added.has(prompt.id)}
          may_strike={
            may_judge
              and @added.has(prompt.id)
              and (@review.prompts.size > 1 or @struck.has(prompt.id))
          }
          marked={edit @marked}
        />
      }
      for prompt in @dropped {
        <li class="struck">
          <Icon name={icons.square_minus}/>
          <span class="wording">{prompt.text}</span>
          <span class="badge warning">"Dropped"</span>
        </li>
      }
    </ul>
    if not @review.note.is_blank() { <blockquote>{@review.note}</blockquote> }
    <OtherBooks reader={request.reader} books={request.others}/>
    if may_judge {
      <form id="approve-{@review.id}" on.submit={await approve(form)}>
        if not @struck.is_empty() {
          <label>
            "Reason for striking"
            <textarea name="reason" required></textarea>
          </label>
          <small class="muted">"Only {request.reader} will see what you struck, and why."</small>
        }
      </form>
      <div class="row verdicts">
        <button
          class="approve"
          form="approve-{@review.id}"
          aria-label="Approve {request.reader}'s {@reading.title}"
        >
          <Icon name={icons.stamp}/>
          if @struck.is_empty() { "Approve" } else { "Approve the rest" }
        </button>
        <SendBackButton reader={request.reader} review={@review}/>
      </div>
    } else {
      <p class="muted verdicts">"To approve books, ask a librarian to confirm you."</p>
    }
  </li>
}

view Alterations(was: Reading, now: Reading) {
  <div class="alterations">
    <p class="status primary">"A change to an approved book"</p>
    <Alteration label="Title" was={was.title} now={now.title}/>
    <Alteration label="Author" was={was.author} now={now.author}/>
    <Alteration label="Day" was={locale.date(was.finished_on)} now={locale.date(now.finished_on)}/>
  </div>
}

view Alteration(label: Str, was: Str, now: Str) {
  if was != now {
    <p>"{label} was "<del>{was}</del>", now "<ins>{now}</ins></p>
  }
}

view Tick(prompt: Prompt, book: Str, is_added: Bool, may_strike: Bool, edit marked: List<Int>) {
  live is_struck = may_strike and @marked.has(prompt.id)

  <li class.struck={@is_struck}>
    <Icon name={if @is_struck { icons.square_x } else { icons.square_check }}/>
    <span class="wording">{prompt.text}<small class="muted">{prompt.hint}</small></span>
    if is_added { <span class="badge success">"Added"</span> }
    if may_strike {
      verb = if @is_struck { "Keep" } else { "Strike" }
      <button
        class="small"
        aria-label="{verb} “{prompt.text}” on {book}"
        on.click={
          if @is_struck { @marked.retain(id => id != prompt.id) } else { @marked.push(prompt.id) }
        }
      >
        {verb}
      </button>
    }
  </li>
}

view OtherBooks(reader: Str, books: List<OtherBook>) {
  live alike = books.filter(book => book.has_same_author)
  live rest = books.filter(book => not book.has_same_author)

  if not @alike.is_empty() {
    <div class="same-author">
      <p class="status warning">"{reader} also has, by this author:"</p>
      <TitleList books={@alike}/>
    </div>
  }
  if not @rest.is_empty() {
    <details>
      <summary>"{reader}'s books by other authors ({@rest.size})"</summary>
      <TitleList books={@rest}/>
    </details>
  }
}

view TitleList(books: List<OtherBook>) {
  <ul class="titles">
    for i, book in books key i {
      <li>
        <cite>{book.title}</cite>
        <span class="muted">
          " by {book.author}" if book.is_change { " (a change that waits)" }
        </span>
      </li>
    }
  </ul>
}

// The screens where a reader logs a book or edits one.
import calls
import editing { Draft }
import router
import widgets/toasts
import ../../src/books { Entry, OwnBook }
import ../../src/cards { Card }
import ../../src/challenges
import ./book_parts { Remarks }
import ./challenge_layout { ChallengeLayout }
import ./dates { today }
import ./layout { Empty, Field }
import ./moves { Forecast }
import ./own_book

// `tick` is a prompt to begin with, for a reader who has come from its square. It may have
// been removed since, and then nothing is ticked.
view LogScreen(id: Text, tick: Int? = none) at "/challenges/{id}/log" in ChallengeLayout {
  live overview = await Server.challenges.overview(id)
  live card = await Server.cards.get(id)
  var likely_day = min(today(), @overview.details.last_day)
  var draft = Draft<Entry>.blank().preset((edit new) => {
    new.finished_on.set(@likely_day)
    for square in @card.squares {
      if square.prompt.id == tick { new.ticks.add().set(square.prompt.id) }
    }
  })

  <form
    class="book-form"
    edits={edit @draft}
    key={id}
    on.submit={
      _ = await Server.books.log(id, form)
      form.reset()
      toasts.show("Logged. It counts once another member approves it.", kind: :success)
      router.push("/challenges/{id}/books")
    }
  >
    <h2>"What did you finish?"</h2>
    <EntryFields entry={edit @draft} card={@card}/>
    <Buttons id={id} label="Ask for approval"/>
  </form>
}

view EditScreen(id: Text, book_id: Text) at "/challenges/{id}/books/{book_id}" in ChallengeLayout {
  live card = await Server.cards.get(id)
  live mine = await Server.books.mine(id)

  if @mine.first_where(it => it.id == book_id) is some(book) {
    <EditForm id={id} book={book} card={@card}/>
  } else {
    <Empty title="That isn't one of your books">"It may have been removed."</Empty>
  }
}

view EditForm(id: Text, book: OwnBook, card: Card) {
  var draft = Draft.of(book.entry)
  live decision = calls.deciding_on(own_book.feedback(book))
  live sent_back = own_book.why_sent_back(book)

  <form
    class="book-form"
    edits={edit @draft}
    key={book.id}
    on.submit={
      await Server.books.update(book.id, @decision.seen, form)
      router.push("/challenges/{id}/books")
    }
  >
    <h2>"Edit a book"</h2>
    if own_book.change(book) is not none {
      <p class="alert">
        "You're editing your change. “{own_book.current(book).reading.title}” counts as it was last approved, until someone approves this."
      </p>
    } else if own_book.counts(book) {
      <p class="alert">
        "This book is approved. A change to anything but the note needs fresh approval, and until then the book counts as it does now."
      </p>
    }
    if @sent_back is some(remark) {
      <p class="alert danger">"{remark.member} sent this back: {remark.reason}"</p>
    }
    <Remarks book={book}/>
    <EntryFields entry={edit @draft} card={card} is_approved={own_book.counts(book)}/>
    <Buttons id={id} label={if @sent_back is none { "Save" } else { "Ask again" }}/>
  </form>
}

view EntryFields(edit entry: Draft<Entry>, card: Card, is_approved: Bool = false) {
  live prompts = card.squares.map(square => square.prompt)

  // A removed prompt has no box left to untick, and the server would refuse it.
  task drop_removed_ticks {
    restart on @prompts

    @entry.ticks.retain(tick => @prompts.any(prompt => prompt.id == tick.value()))
  }

  <div class="field-pair">
    <Field label="Title" value={edit @entry.title} required autocomplete="off"/>
    <Field label="Author" value={edit @entry.author} required autocomplete="off"/>
    <Field label="Finished on" type="date" value={edit @entry.finished_on} required/>
  </div>
  <fieldset name="ticks">
    <legend>
      "Tick every prompt that it fits. More ticks give us more ways to fill your card."
    </legend>
    <div class="choices">
      for prompt in @prompts {
        <label>
          <input type="checkbox" value={prompt.id} checked={edit @entry.ticks}/>
          <span>{prompt.text} <small>{prompt.hint}</small></span>
        </label>
      }
    </div>
  </fieldset>
  if not is_approved {
    <Forecast card={card} ticks={@entry.ticks.filter_map(tick => tick.value())}/>
  }
  <div>
    <label>
      "Note for whoever approves it (optional)" <textarea value={edit @entry.note}></textarea>
    </label>
  </div>
}

view Buttons(id: Text, label: Str) {
  <footer>
    <button class="primary">{label}</button>
    <button type="button" on.click={router.push("/challenges/{id}/books")}>"Cancel"</button>
  </footer>
}

// What opens when someone presses a square on a card.
import locale
import widgets/dialog
import ../../src/cards { Card, CardBook, Square }
import ./book_parts { BookLine, TickList }
import ./moves { KnockOns, matching_of }
import ./send_back { SendBackButton }

pub view SquareDialog(id: Text, card: Card, square: Square, may_log: Bool, on.close) {
  <dialog.Dialog aria-label="About this prompt" on.close={on.close()}>
    <div class="stack">
      <hgroup><h2>{square.prompt.text}</h2><p>{square.prompt.hint}</p></hgroup>
      if square.book is some(number) {
        <ApprovedBook
          reader={card.reader}
          book={card.books[number]}
          key={card.books[number].review.id}
        />
      } else if not may_log {
        <p class="muted">"No book fills this prompt."</p>
      }
      if may_log { <Advice id={id} card={card} square={square}/> }
      <div class="row">
        if may_log {
          <a class="button primary" href="/challenges/{id}/log?tick={square.prompt.id}">
            "Log a book for this"
          </a>
        }
        <button on.click={on.close()}>"Close"</button>
      </div>
    </div>
  </dialog.Dialog>
}

pub view ApprovedBook(reader: Str, book: CardBook) {
  live reading = book.review.reading

  <div>
    <BookLine title={@reading.title} author={@reading.author}>
      <TickList ticks={@reading.ticks} prompts={book.review.prompts}/>
      <small class="muted">
        "Approved by {book.approver} on {locale.moment_date(book.approved_at)}"
      </small>
      if book.may_send_back {
        <div><SendBackButton reader={reader} review={book.review}/></div>
      }
    </BookLine>
  </div>
}

view Advice(id: Text, card: Card, square: Square) {
  live moves = matching_of(card).moves_for([square.prompt.id])
  live ideas = Server.cards.ideas(id, square.prompt.id)

  <div class="advice">
    <p>
      if @moves.is_empty() {
        "Another book that fits only this prompt would be a spare."
      } else if square.book is none {
        "A book that fits this would add a point."
      } else {
        "Another book for this would still add a point:"
      }
    </p>
    <KnockOns card={card} moves={@moves}/>
  </div>
  if @ideas is some(found) and not found.is_empty() {
    <h3>"What others read for this"</h3>
    <div class="ideas">
      for i, idea in found key i { <BookLine title={idea.title} author={idea.author}/> }
    </div>
  }
}

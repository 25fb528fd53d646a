// Draws a reader's card, with their score and their spare books.
import icons { Icon }
import ../../src/cards { Card, Square }
import ./moves { LatestMoves, matching_of }
import ./square_dialog { ApprovedBook, SquareDialog }
import ./tiles { BookTile, VacantTile }

// `children` goes beside the score.
pub view CardView(id: Text, card: Card, may_log: Bool = false, blurb: Str = "", children: view()) {
  live size = card.squares.size
  live matching = matching_of(card)
  live movable =
    card.squares.filter(square => may_log and @matching.moves_for([square.prompt.id]).size > 1)
  var open_prompt: Int? = none

  <div class="with-sidebar">
    <div class="card stack sheet">
      <div class="row tally">
        <p class="score">
          <b>"{card.score}"</b>" of {@size.with_noun("prompt", "prompts")} filled"
        </p>
        if @size > 0 and card.score == @size { <span class="badge success">"Full card!"</span> }
        <div class="row end">children()</div>
      </div>
      <ul class="squares" aria-label="Prompts">
        for square in card.squares key square.prompt.id {
          <li>
            <button class="plain" on.click={@open_prompt = square.prompt.id}>
              <Tile card={card} square={square} can_move={@movable.has(square)}/>
            </button>
          </li>
        }
      </ul>
      if not @movable.is_empty() {
        <p class="legend muted">
          <Icon name={icons.shuffle}/>
          "This book can move aside, so another for its prompt would still score."
        </p>
      }
    </div>
    <aside class="stack">
      <section class="stack"><Spares card={card}/></section>
      <LatestMoves card={card}/>
      if not blurb.is_blank() {
        <section class="stack">
          <h2>"From the librarian"</h2><blockquote>{blurb}</blockquote>
        </section>
      }
    </aside>
  </div>
  if card.squares.first_where(it => it.prompt.id == @open_prompt) is some(square) {
    <SquareDialog
      id={id}
      card={card}
      square={square}
      may_log={may_log}
      on.close={@open_prompt = none}
    />
  }
}

view Tile(card: Card, square: Square, can_move: Bool) {
  if square.book is some(number) {
    reading = card.books[number].review.reading
    <BookTile
      prompt={square.prompt.text}
      title={reading.title}
      author={reading.author}
      can_move={can_move}
      key={reading.title}
    />
  } else {
    <VacantTile prompt={square.prompt.text}/>
  }
}

view Spares(card: Card) {
  <h2>"Spare books"</h2>
  <p class="muted">
    if card.spares.is_empty() {
      "None so far. An approved book waits here if there's no way to make room for it."
    } else {
      "There's no way to make room for these. One steps in if a place opens up."
    }
  </p>
  for number in card.spares key card.books[number].review.id {
    <div class="spare"><ApprovedBook reader={card.reader} book={card.books[number]}/></div>
  }
}

// Draws a reader's card, with their score and their spare books.
import ../../src/cards { Card, Square }
import ./book_parts { BookLine, cloth }
import ./moves { LatestMoves }

// `children` goes beside the score.
pub view CardView(card: Card, children: view()) {
  live size = card.squares.size

  <div class="with-sidebar">
    <div class="card stack sheet">
      <div class="row tally">
        <p class="score">
          <b>"{card.score}"</b>" of {@size.with_noun("prompt", "prompts")} filled"
        </p>
        if @size > 0 and card.score == @size { <span class="badge success">"Full card!"</span> }
        <div class="row end">children()</div>
      </div>
      <ul class="squares" aria-label="Prompts">
        for square in card.squares key square.prompt.id {
          <li><Tile card={card} square={square}/></li>
        }
      </ul>
    </div>
    <aside class="stack">
      <section class="stack"><Spares card={card}/></section>
      <LatestMoves card={card}/>
    </aside>
  </div>
}

view Tile(card: Card, square: Square) {
  if square.book is some(number) {
    reading = card.books[number].review.reading
    <span class="tile cover cloth-{cloth(reading.title)}" key={reading.title}>
      <span class="prompt">{square.prompt.text}</span>
      <cite>{reading.title}</cite>
      <span class="author">{reading.author}</span>
    </span>
  } else {
    <span class="tile vacant"><span class="prompt">{square.prompt.text}</span></span>
  }
}

view Spares(card: Card) {
  <h2>"Spare books"</h2>
  <p class="muted">
    if card.spares.is_empty() {
      "None so far. An approved book waits here if there's no way to make room for it."
    } else {
      "There's no way to make room for these. One steps in if a place opens up."
    }
  </p>
  for number in card.spares key card.books[number].review.id {
    book = card.books[number]
    <div class="spare">
      <BookLine title={book.review.reading.title} author={book.review.reading.author}>
        <small class="muted">{book.review.prompts.map(prompt => prompt.text).join(" · ")}</small>
      </BookLine>
    </div>
  }
}

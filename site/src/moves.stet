// Explains how books move on a card. This runs the same matching as the server, on the same books.
import icons { Icon }
import ../../share/matching { Matching, Move }
import ../../src/cards { Card }

pub fn matching_of(card: Card) -> Matching {
  matching.arrange(card.books.map(book => book.review.reading.ticks))
}

fn title(card: Card, move: Move) -> Text { card.books[move.book].review.reading.title }

fn destination(card: Card, move: Move) -> Text {
  card.squares.first_where(square => square.prompt.id == move.to)?.prompt.text
    else panic("every tick is on the card")
}

// The earlier books that make way. The first move is the new book's own, so it's left out.
pub view KnockOns(card: Card, moves: List<Move>) {
  for i, move in moves key i {
    if i == 0 { continue }
    <p class="knock-on">
      <Icon name={icons.corner_down_right}/>
      <span><cite>{title(card, move)}</cite>" moves to “{destination(card, move)}”"</span>
    </p>
  }
}

// What a book with these ticks would do to the card.
pub view Forecast(card: Card, ticks: List<Int>) {
  // The server puts ticks in this order, which settles the choice between equally short chains.
  live prompts = card.squares.map(square => square.prompt.id).filter(id => ticks.has(id)).sorted()
  live moves = matching_of(card).moves_for(@prompts)

  <div role="status">
    if @moves.first() is some(first) {
      <div class="forecast">
        <p>
          "Once it's approved, this fills “{destination(card, first)}” and takes your score to {card.score + 1}."
        </p>
        <KnockOns card={card} moves={@moves}/>
      </div>
    } else if not @prompts.is_empty() {
      <div class="forecast">
        <p>"With these ticks it would be a spare. Does it fit anything else?"</p>
      </div>
    }
  </div>
}

const steps_shown = 4

// The moves of each book that added a point, with the latest first.
fn scoring_steps(card: Card) -> List<List<Move>> {
  var replay = matching.arrange([]), steps = List<List<Move>>()
  for book in card.books { steps.push(replay.add(book.review.reading.ticks)) }
  steps.filter(moves => not moves.is_empty()).reversed()
}

pub view LatestMoves(card: Card) {
  live steps = scoring_steps(card)

  if not @steps.is_empty() {
    <section class="stack">
      <h2>"Latest on the card"</h2>
      for moves in @steps[..min(@steps.size, steps_shown)] key moves[0].book {
        <div class="step">
          <p><cite>{title(card, moves[0])}</cite>" takes “{destination(card, moves[0])}”"</p>
          <KnockOns card={card} moves={moves}/>
        </div>
      }
    </section>
  }
}

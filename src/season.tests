// Plays a reader's whole season at random through the real server. After each step, the card and
// the standings are compared with a plain model that shares no code with them.
import calls { Edit, Seen }
import random
import server/scenarios { TestClient }
import ./account { joined }
import ./approvals
import ./books
import ./cards { Card }
import ./fixtures { entry, opened }
import ./main { play }
import ./standings

// The ticks of each approved book, by its title.
type Model = Map<Text, List<Int>>

// Tries every book on each prompt in turn.
fn best_score(model: Model, prompts: [Int], used: List<Text> = []) -> Int {
  prompt = prompts.first() else return 0
  var best = best_score(model, prompts[1..], used)
  for title, ticks in model {
    if ticks.has(prompt) and not used.has(title) {
      best = max(best, 1 + best_score(model, prompts[1..], used + [title]))
    }
  }

  best
}

fn placed_titles(card: Card) -> List<Text> {
  card.squares.filter_map(square => square.book.map(n => card.books[n].review.reading.title))
}

fn check_against(model: Model, reader: TestClient, id: Text) {
  card = reader.send(Server.cards.get(id))
  placed = placed_titles(card)
  expect card.score == best_score(model, [1, 2, 3, 4]) and placed.size == card.score
  expect reader.send(Server.standings.list(id)).sum(row => row.score) == card.score

  spares: List<Text> = card.spares.map(n => card.books[n].review.reading.title)
  expect (placed + spares).sorted() == model.keys().sorted()
  for square in card.squares {
    number = square.book else continue
    expect model.get(card.books[number].review.reading.title)?.has(square.prompt.id) == true
  }
}

fn approve_without_harm(
  reader: TestClient,
  approver: TestClient,
  id: Text,
  review: approvals.Review,
) {
  before = reader.send(Server.cards.get(id))
  approver.send(Server.approvals.approve(Seen.of(review)))
  after = reader.send(Server.cards.get(id))
  expect after.score >= before.score
  expect placed_titles(before).all(title => placed_titles(after).has(title))
}

test "the card is always the best that the approved books allow" with scenarios {
  set_time_limit(2m)
  seed = each(0..12)
  play(() => {
    ((bo, id), ann) = (opened(), joined("ann"))
    var model = Model(), dice = random.new(seed)
    for step in 0..40 {
      (mine, queue) =
        (ann.send(Server.books.mine(id)), bo.send(Server.approvals.queue(id, none)).requests)
      ticks: List<Int> = [1 + dice.below(4), 1 + dice.below(4)]
      match dice.below(9) {
        0..=3 if not queue.is_empty() => {
          review = queue[dice.below(queue.size)].review
          approve_without_harm(ann, bo, id, review)
          model[review.reading.title] = review.reading.ticks
        }
        4 if not mine.is_empty() => {
          book = mine[dice.below(mine.size)]
          _ = ann.send(
            Server.books.update(book.id, Edit.of(book.entry, entry(book.entry.title, ticks)))
          )
          if Set.of(ticks) != Set.of(book.entry.ticks) { _ = model.swap_remove(book.entry.title) }
        }
        5 if not mine.is_empty() => {
          book = mine[dice.below(mine.size)]
          ann.send(Server.books.remove(Seen.of(book)))
          _ = model.swap_remove(book.entry.title)
        }
        else => _ = ann.send(Server.books.log(id, entry("Book {step}", ticks)))
      }

      check_against(model, ann, id)
    }
  })
}

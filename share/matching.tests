const sea = 1
const translation = 2
const classic = 3
const short = 4

expect arrange([]).filled.size == 0
expect arrange([[sea, translation, classic]]).filled.size == 1
expect arrange([[], [sea, sea], [sea]]).filled.size == 1

test "a new book moves a whole chain of earlier ones" {
  var matching = arrange([[sea, translation], [translation, classic]])
  expect matching.add([sea])
    == [Move { book: 2, to: sea }, Move { book: 0, to: translation }, Move { book: 1, to: classic }]
}

test "the shortest chain is chosen" {
  matching = arrange([[sea, translation], [translation, short], [classic, short]])
  expect matching.moves_for([sea, short]) == [Move { book: 3, to: short }]
  expect matching.moves_for([sea, classic])
    == [Move { book: 3, to: classic }, Move { book: 2, to: short }]
}

test "a spare moves nothing" {
  var matching = arrange([[sea, classic], [sea, classic]])
  before = copy matching.filled
  expect matching.add([classic]).is_empty() and matching.filled == before
}

type FewPrompts = Int where 0 <= it < 6
type Shelf = List<List<FewPrompts>> where it.size <= 8

// Tries every way to place the books.
fn best_by_brute_force(ticks: [List<Int>], taken: List<Int>) -> Int {
  first = ticks.first() else return 0
  var best = best_by_brute_force(ticks[1..], taken)
  for prompt in first.filter(it => not taken.has(it)) {
    best = max(best, 1 + best_by_brute_force(ticks[1..], taken + [prompt]))
  }

  best
}

// Books that have few ticks get in each other's way most often.
fn sparse_ticks(shelf: Shelf) -> List<List<Int>> {
  shelf.map(prompts => prompts[..min(prompts.size, 3)].map(prompt => Int(prompt)))
}

test "the score is the best that trying everything finds" (shelf: Shelf) {
  ticks = sparse_ticks(shelf)
  expect arrange(ticks).filled.size == best_by_brute_force(ticks, [])
}

test "the moves are exactly what changed" (shelf: Shelf) {
  var matching = arrange([]), replayed = Map<Int, Size>()
  for prompts in sparse_ticks(shelf) {
    for move in matching.add(prompts) {
      expect replayed.get(move.to) != move.book
      replayed[move.to] = move.book
    }

    expect replayed == matching.filled
  }
}

test "a longer list places just those earlier books that a shorter one did" (shelf: Shelf) {
  ticks = sparse_ticks(shelf)
  placed = arrange(ticks).filled.values().sorted()
  for count in 0..ticks.size {
    expect arrange(ticks[..count]).filled.values().sorted() == placed.filter(book => book < count)
  }
}

// Tries every way to place all of these books, and gives the fewest that leave their old prompts.
fn fewest_moves(matching: Matching, books: [(Size, List<Int>)], taken: List<Int>) -> Int? {
  (book, fits) = books.first() else return 0
  fits
    .filter(prompt => not taken.has(prompt))
    .filter_map(prompt => {
      others = try fewest_moves(matching, books[1..], taken + [prompt])
      some(others + if matching.filled.get(prompt) == book { 0 } else { 1 })
    })
    .min()
}

test "no other way of making room moves fewer books" (shelf: Shelf) {
  var matching = arrange([])
  for prompts in sparse_ticks(shelf) {
    placed = matching.filled.values().map(book => (book, matching.ticks[book]))
    fewest = fewest_moves(matching, placed + [(matching.ticks.size, prompts)], [])
    expect matching.add(prompts).size == (fewest else 0)
  }
}

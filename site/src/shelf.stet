// A card in miniature: a shelf that has a book's spine for each filled prompt, and a gap for the
// rest.
pub view Shelf(squares: List<Bool>) {
  <span class="shelf" role="img" aria-label="{squares.count(it => it)} of {squares.size} filled">
    for i, is_filled in squares key i { <i class="cloth-{i % 8}" class.filled={is_filled}></i> }
  </span>
}

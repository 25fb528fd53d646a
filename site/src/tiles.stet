// The two kinds of square on a card.
import icons { Icon }
import ./book_parts { cloth }

pub view BookTile(prompt: Str, title: Str, author: Str, can_move: Bool = false) {
  <span class="tile cover cloth-{cloth(title)}">
    <span class="prompt">{prompt}</span>
    <cite>{title}</cite>
    <span class="author">{author}</span>
    if can_move {
      <span class="can-move" role="img" aria-label="Can move aside">
        <Icon name={icons.shuffle}/>
      </span>
    }
  </span>
}

pub view VacantTile(prompt: Str) {
  <span class="tile vacant"><span class="prompt">{prompt}</span></span>
}

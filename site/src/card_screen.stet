// The user's own card, which is a challenge's first screen.
import ../../src/books
import ../../src/cards
import ../../src/challenges
import ./card { CardView }
import ./challenge_layout { ChallengeLayout }
import ./own_book

view MyCard(id: Text) at "/challenges/{id}" in ChallengeLayout {
  live overview = await Server.challenges.overview(id)
  live card = await Server.cards.get(id)
  live mine = await Server.books.mine(id)
  live waiting = @mine.count(book => book.progress is :waiting)
  live returned = @mine.filter(book => own_book.why_sent_back(book) is not none)
  live sent_back = @returned.count(book => own_book.change(book) is none)
  live changes_back = @returned.size - @sent_back

  <CardView id={id} card={@card} may_log={@overview.stage is :open} blurb={@overview.details.blurb}>
    if @overview.stage is :open and @waiting > 0 {
      <a class="status warning" href="/challenges/{id}/books">
        "{@waiting.with_noun("book", "books")} waiting for approval"
      </a>
    }
    if @overview.stage is :open and @sent_back > 0 {
      <a class="status danger" href="/challenges/{id}/books">
        "{@sent_back.with_noun("book", "books")} sent back"
      </a>
    }
    if @overview.stage is :open and @changes_back > 0 {
      <a class="status danger" href="/challenges/{id}/books">
        "{@changes_back.with_noun("change", "changes")} sent back"
      </a>
    }
  </CardView>
}

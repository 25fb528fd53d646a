// How a book looks in a list.
import ../../src/books { OwnBook }
import ../../src/saved/challenge { Prompt }

// A title always gets the same one of the cloths in style.css, so a book is easy to follow when it
// moves on the card.
pub fn cloth(title: Str) -> Int { title.bytes.sum(byte => Int(byte)) % 8 }

// A small cover, with the title, the author and whatever else there is to say beside it.
pub view BookLine(title: Str, author: Str, children: view()) {
  <div class="book-line">
    <span class="cover cloth-{cloth(title)}" aria-hidden="true"></span>
    <div>
      <p class="book-name"><cite>{title}</cite> <span class="muted">" by {author}"</span></p>
      children()
    </div>
  </div>
}

// `filling` is the id of the prompt that the book is on.
pub view TickList(ticks: List<Int>, prompts: List<Prompt>, filling: Int? = none) {
  <ul class="ticks" aria-label="Ticked prompts">
    for prompt in prompts if ticks.has(prompt.id) {
      <li class.filling={prompt.id == filling}>{prompt.text}</li>
    }
  </ul>
}

// What approvers said earlier, which shows until the book is next saved.
pub view Remarks(book: OwnBook) {
  if book.struck is some(struck) {
    prompts = struck.prompts.map(text => "“{text}”").join(", ")
    <p class="alert warning strike">"{struck.member} struck out {prompts}: {struck.reason}"</p>
  }
  if book.change_remark is some(remark) {
    <p class="alert warning">
      "Before that, {remark.member} sent back your change: {remark.reason}"
    </p>
  }
}

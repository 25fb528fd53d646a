// How many books hold a prompt in place.
import ../../src/holders { Count }
import ../../src/saved/challenge { Prompt }

// A prompt whose count hasn't come says nothing, since it may well be ticked.
pub view HolderCount(prompt: Prompt, counts: List<Count>) {
  count = counts.first_where(it => it.prompt_id == prompt.id)?.books else return

  if count == 0 {
    <small class="holder-count muted">"Not ticked yet"</small>
  } else {
    <small class="holder-count">{count.with_noun("book", "books")}</small>
  }
}

// What librarians do to a challenge's prompts. In each export, `id` is the challenge's.
import calls { Edit, Seen }
import server/backend { Staff }
import ./access
import ./saved/challenge { Challenge, Hint, max_prompts, Prompt, PromptText }
import ./spelling
import ./state { State }

pub data Wording { text: PromptText, hint: Hint = "" }

export mutation add(librarian: Staff, edit db: State, id: Text, wording: Wording) {
  saved = access.challenge_to_edit(db, librarian, id)
  if saved.prompts.size >= max_prompts {
    fail calls.invalid("A card can have up to {max_prompts} prompts.")
  }

  prompt = Prompt { id: saved.last_prompt_id + 1, text: wording.text, hint: wording.hint }
  check_is_different(saved, prompt)
  db.challenges.put(id, Challenge {
    ..saved,
    prompts: saved.prompts + [prompt],
    last_prompt_id: prompt.id,
  })
}

export mutation update(
  librarian: Staff,
  edit db: State,
  id: Text,
  prompt_id: Int,
  change: Edit<Wording>,
) -> Wording {
  saved = access.challenge_to_edit(db, librarian, id)
  var prompts = copy saved.prompts
  at = position(prompts, prompt_id)
  wording = change.over(Wording { text: prompts[at].text, hint: prompts[at].hint })
  is_reworded = wording.text != prompts[at].text
  if is_reworded and db.is_ticked(id, prompt_id) {
    fail calls.invalid(
      "A reader has ticked this prompt, so only its hint can change.",
      field: "text",
    )
  }

  prompts[at] = Prompt { id: prompt_id, text: wording.text, hint: wording.hint }
  if is_reworded { check_is_different(saved, prompts[at]) }
  db.challenges.put(id, Challenge { ..saved, prompts })
  wording
}

export mutation remove(librarian: Staff, edit db: State, id: Text, seen: Seen<Prompt>) {
  saved = access.challenge_to_edit(db, librarian, id)
  var prompts = copy saved.prompts
  removed = prompts.remove(position(prompts, seen.value.id))
  seen.check_unchanged(removed)
  if db.is_ticked(id, removed.id) {
    fail calls.invalid("A reader has ticked this prompt, so it has to stay.")
  }

  if prompts.is_empty() and saved.stage is :open {
    fail calls.invalid("An open challenge needs at least one prompt.")
  }

  db.challenges.put(id, Challenge { ..saved, prompts })
}

// Puts a prompt in front of the one whose id is `before`, or else last.
export mutation move(librarian: Staff, edit db: State, id: Text, prompt_id: Int, before: Int?) {
  saved = access.challenge_to_edit(db, librarian, id)
  var prompts = copy saved.prompts
  moved = prompts.remove(position(prompts, prompt_id))
  place = if before is some(next_id) { position(prompts, next_id) } else { prompts.size }
  prompts.insert(place, moved)
  db.challenges.put(id, Challenge { ..saved, prompts })
}

fn position(prompts: [Prompt], id: Int) -> Size {
  prompts.find_where(prompt => prompt.id == id)
    else fail calls.invalid("That prompt has been removed.")
}

fn check_is_different(saved: Challenge, prompt: Prompt) {
  text = spelling.key_of(prompt.text)
  if saved.prompts.any(other => other.id != prompt.id and spelling.key_of(other.text) == text) {
    fail calls.invalid("That prompt is already on the card.", field: "text")
  }
}

// Chooses steps for the random seasons and races, from what the plain model says is there.
import random { Rng }
import ./approvals { Review }
import ./books { Entry }
import ./fixtures { entry, pick }
import ./plain_contest { Action, Contest, Library, Logged, People, Person, Step }
import ./prompts { Wording }

// There are few titles and wordings, so that some are repeated, and a queue fits on one page.
fn any_entry(edit dice: Rng, model: Contest) -> Entry {
  ticks: List<Int> = [pick(edit dice, model.prompts).id, pick(edit dice, model.prompts).id]
  number = dice.below(10)
  Entry { ..entry("Book {number}", ticks), author: ["Eliot", "ELIOT", "Woolf"][number % 3] }
}

fn any_wording(edit dice: Rng) -> Wording { Wording { text: "Prompt {dice.below(3)}" } }

// `history` has how things stand, and then how they stood before each of this contest's earlier
// steps. A step is sometimes chosen from one of those, as on a screen that was left open.
pub fn any_step_after(edit dice: Rng, history: [Library], contest: Size) -> Step {
  if history.get(1)?.contests[contest] is some(previous) {
    for book in previous.waiting() {
      seen = previous.review(book)
      if is_outdated(seen, history[0].contests[contest]) {
        return Step { who: anyone_but(edit dice, book.reader), action: :approve(seen, []), contest }
      }
    }
  }

  age = if dice.below(3) == 0 { dice.below(min(history.size, 12)) } else { 0 }
  Step { ..any_step(edit dice, history[age].contests[contest], history[age].people), contest }
}

// The book could be approved, except that it has been edited since this review.
pub fn is_outdated(seen: Review, model: Contest) -> Bool {
  model.is_open
    and model.waiting().any(it => it.id == seen.id and model.review(it).reading != seen.reading)
}

fn anyone_but(edit dice: Rng, reader: Person) -> Person {
  pick(edit dice, Person.all.filter(who => who != reader))
}

// Bo is sometimes a librarian, and is otherwise refused.
fn any_manager(edit dice: Rng) -> Person { pick(edit dice, [Person.admin, :admin, :bo]) }

// Usually this is by the right person, and now and then by anyone.
pub fn any_step(edit dice: Rng, model: Contest, people: People) -> Step {
  step = if not model.is_open and dice.below(3) == 0 {
    Step { who: :admin, action: :reopen(model.managed()) }
  } else if has_junk(model, people) and dice.below(3) == 0 {
    Step { who: :admin, action: :clear_junk }
  } else if dice.below(5) == 0 {
    Step { who: any_manager(edit dice), action: any_managing(edit dice, model) }
  } else if dice.below(6) == 0 {
    Step { who: any_manager(edit dice), action: any_account_change(edit dice, people) }
  } else {
    any_step_with_books(edit dice, model, people)
  }

  if dice.below(8) == 0 { Step { ..step, who: pick(edit dice, Person.all) } } else { step }
}

fn has_junk(model: Contest, people: People) -> Bool {
  model.logged.any(
    it => not people.is_signed_in(it.reader) and it.latest().verdict is not :approved(_)
  )
}

fn any_managing(edit dice: Rng, model: Contest) -> Action {
  prompt = pick(edit dice, model.prompts)
  match dice.below(11) {
    0 => :add_prompt(any_wording(edit dice))
    1 => :update_prompt(prompt, any_wording(edit dice))
    2 => :update_prompt(prompt, Wording { text: prompt.text, hint: "Hint {dice.below(99)}" })
    3 => :move_prompt(prompt.id, pick(edit dice, model.prompts).id)
    4 => :move_prompt(prompt.id, none)
    5 => :remove_prompt(prompt)
    6..=8 => :clear_junk
    else => :close(model.managed())
  }
}

fn any_account_change(edit dice: Rng, people: People) -> Action {
  whom = pick(edit dice, Person.all)
  match dice.below(4) {
    0 => :set_confirmed(whom, dice.below(3) > 0)
    1 => :set_bo_disabled(dice.below(2) == 0)
    2 => :rename(whom, people.name_of(whom), "{whom.starts_as} {dice.below(99)}")
    else => :set_librarian(whom, dice.below(3) == 0)
  }
}

fn any_step_with_books(edit dice: Rng, model: Contest, people: People) -> Step {
  changed = model.logged.filter(it => it.change is not none)
  if not changed.is_empty() and dice.below(4) == 0 {
    book = pick(edit dice, changed)
    return any_step_with_change(edit dice, model, people, book)
  }

  roll = dice.below(20)
  books = match roll {
    0..=6 | 11 => model.waiting()
    12..=15 => model.logged.filter(it => it.latest().verdict is :approved(_))
    else => model.logged
  }

  if roll >= 16 or books.is_empty() {
    // Ann reads the most, so that her books get in each other's way.
    return Step {
      who: pick(edit dice, [Person.admin, :ann, :ann, :bo]),
      action: :log(any_entry(edit dice, model)),
    }
  }

  book = pick(edit dice, books)
  (reader, own) = (book.reader, book.shown(people))
  other = anyone_but(edit dice, reader)
  match roll {
    0..=3 => Step { who: other, action: :approve(model.review(book), []) }
    4 | 5 => {
      struck = pick(edit dice, own.entry.ticks + [model.prompts[0].id])
      Step { who: other, action: :approve(model.review(book), [struck]) }
    }
    6 | 7 => Step { who: other, action: :send_back(model.review(book)) }
    8 => Step { who: reader, action: :remove(own) }
    else => Step { who: reader, action: :update(own, any_edit(edit dice, model, own.entry)) }
  }
}

fn any_step_with_change(edit dice: Rng, model: Contest, people: People, book: Logged) -> Step {
  (reader, own, approved) = (book.reader, book.shown(people), book.without_change())
  other = anyone_but(edit dice, reader)
  added = own.entry.ticks.filter(id => not approved.entry().ticks.has(id))
  match dice.below(10) {
    0 | 1 => Step { who: other, action: :approve(model.review(book), added[..min(added.size, 1)]) }
    2..=4 => Step { who: other, action: :send_back(model.review(book)) }
    5 => Step { who: other, action: :send_back(model.review(approved)) }
    6 | 7 => Step { who: pick(edit dice, [reader, reader, other]), action: :withdraw(own) }
    8 => Step { who: pick(edit dice, [reader, other]), action: :remove(own) }
    else => Step { who: reader, action: :update(own, any_edit(edit dice, model, approved.entry())) }
  }
}

fn any_edit(edit dice: Rng, model: Contest, was: Entry) -> Entry {
  match dice.below(7) {
    0 => was
    1 => Entry { ..was, note: "Note {dice.below(99)}" }
    2 => Entry { ..was, title: any_entry(edit dice, model).title }
    3 => Entry { ..was, author: any_entry(edit dice, model).author }
    else => Entry { ..was, ticks: any_entry(edit dice, model).ticks }
  }
}

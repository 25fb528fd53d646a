// A book's form asks for just the ticks that it shows, whatever happens to the prompts around it.
import calls { Seen }
import random { Rng }
import test_tabs { BrowserTab, css }
import server/scenarios { TestClient, wait }
import ./approvals
import ./books
import ./fixtures {
  entry, joined, next_review, opened, pick, prompts_of, removes_prompt, sea, short, translation,
}
import ./main { play }
import ./saved/challenge { Prompt }

with scenarios

fn any_prompt(edit dice: Rng, librarian: TestClient, id: Text) -> Prompt {
  pick(edit dice, prompts_of(librarian, id))
}

fn remove_any(edit dice: Rng, librarian: TestClient, id: Text) {
  if prompts_of(librarian, id).size > 1 {
    _ = removes_prompt(librarian, id, any_prompt(edit dice, librarian, id).id)
  }
}

// The reader ticks, reloads and looks away, while the librarian removes prompts.
fn meddle(edit dice: Rng, tab: BrowserTab, librarian: TestClient, id: Text) {
  for _ in 0..dice.below(5) {
    match dice.below(6) {
      0 | 1 => tab.click(any_prompt(edit dice, librarian, id).text)
      2 => tab.reload()
      3 => {
        tab.click("My books")
        remove_any(edit dice, librarian, id)
        tab.back()
      }
      else => remove_any(edit dice, librarian, id)
    }

    wait(15s)
  }
}

fn shown_ticks(tab: BrowserTab, librarian: TestClient, id: Text) -> List<Int> {
  prompts_of(librarian, id).filter(it => tab.is_checked(it.text)).map(it => it.id)
}

test "a new book is logged for the ticks that show, whichever prompt its address names" (seed: u32)
    with test_tabs {
  set_time_limit(5m)
  play(() => {
    ((librarian, id), ann) = (opened(), joined("ann"))
    var dice = random.new(seed)
    for _ in 0..dice.below(3) { remove_any(edit dice, librarian, id) }
    tab = ann.open_tab("/challenges/{id}/log?tick={dice.below(short + 2)}")
    meddle(edit dice, tab, librarian, id)
    tab.type("Title", "Jaws")
    tab.type("Author", "Peter Benchley")
    shown = shown_ticks(tab, librarian, id)
    tab.click("Ask for approval")
    expect ann.send(Server.books.mine(id)).flat_map(it => it.entry.ticks) == shown
    if shown.is_empty() {
      expect tab.has_text(css("form"), "Tick at least one prompt.")
    }
  })
}

test "an edit is saved with the ticks that show, even if one is struck and its prompt removed" (
  seed: u32,
) with test_tabs {
  set_time_limit(5m)
  play(() => {
    ((librarian, id), ann) = (opened(), joined("ann"))
    var dice = random.new(seed)
    book_id = ann.send(Server.books.log(id, entry("Jaws", [sea, translation])))
    tab = ann.open_tab("/challenges/{id}/books/{book_id}")
    if dice.below(2) == 0 { tab.type("Title", "Jaws 2") }
    librarian.send(Server.approvals.approve(Seen.of(next_review(librarian, id)), [sea], "Inland"))
    expect removes_prompt(librarian, id, sea)
    wait(15s)
    meddle(edit dice, tab, librarian, id)
    if shown_ticks(tab, librarian, id).is_empty() { tab.click("In translation") }

    // A form that they had begun stops to show the strike, and may ask whose ticks to keep.
    var shown = List<Int>()
    for _ in 0..3 {
      if not tab.is_visible("Save") { break }
      if tab.is_visible("Keep mine") { tab.click(["Keep mine", "Use theirs"][dice.below(2)]) }
      shown = shown_ticks(tab, librarian, id)
      tab.click("Save")
    }

    expect tab.address() == "/challenges/{id}/books"
    expect ann.send(Server.books.mine(id))[0].entry.ticks == shown
  })
}

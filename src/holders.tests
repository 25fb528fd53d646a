import calls { Seen }
import test_tabs { BrowserTab, css }
import server/scenarios { TestClient, anonymous, becomes_true, kill, start }
import ./approvals
import ./books { Entry }
import ./fixtures {
  approve_all, classic, drafted, edit_book, entry, fresh_look, log_approved, next_review, opened,
  own_book, removes_prompt, sea, short, translation,
}
import ./main { play }
import ./manage
import ./people { confirmed, id_of, invited }

with scenarios, test_tabs

// Returns a librarian, and the id of an open challenge whose prompts are sea, classic and short.
fn three_prompts() -> (TestClient, Text) {
  ((_, id), (lee, _)) = (opened(), invited("lee", :librarian))
  expect removes_prompt(lee, id, translation)
  (lee, id)
}

const free = "Not ticked yet"

// The page takes up to about a second to follow someone else's change.
fn comes_to_say(tab: BrowserTab, counts: List<Text>) -> Bool {
  becomes_true(3s, () => tab.texts(css(".holder-count")) == counts)
}

test "the counts follow what readers log, and say which prompts can go" {
  play(() => {
    ((lee, id), ann, bo, cy) = (three_prompts(), confirmed("ann"), confirmed("bo"), confirmed("cy"))
    tab = lee.open_tab("/challenges/{id}/manage")
    expect comes_to_say(tab, [free, free, free])

    _ = ann.send(Server.books.log(id, Entry {
      ..entry("Moby-Dick", [sea, classic]),
      author: "Melville",
    }))

    _ = cy.send(Server.books.log(id, Entry { ..entry("Jaws", [sea]), author: "Benchley" }))
    jaws = copy bo.send(Server.approvals.queue(id, none)).requests[1].review
    bo.send(Server.approvals.approve(Seen.of(jaws)))
    expect comes_to_say(tab, ["2 books", "1 book", free])
    expect removes_prompt(lee, id, short) and not removes_prompt(lee, id, classic)
    expect comes_to_say(tab, ["2 books", "1 book"])
  })
}

test "spares and the librarian's own books hold a prompt, and only librarians are told" {
  play(() => {
    ((lee, id), ann, bo) = (three_prompts(), confirmed("ann"), confirmed("bo"))
    for title in ["Moby-Dick", "Jaws"] { log_approved(ann, bo, id, entry(title, [sea])) }
    _ = lee.send(Server.books.log(id, entry("Typee", [sea])))
    tab = lee.open_tab("/challenges/{id}/manage")
    expect comes_to_say(tab, ["3 books", free, free])

    expect ann.send(Server.holders.counts(id)) fails e and e.kind is :forbidden
    expect anonymous().send(Server.holders.counts(id)) fails e and e.kind is :signed_out
  })
}

test "a book and its change hold a prompt once" {
  play(() => {
    ((lee, id), ann, bo) = (three_prompts(), confirmed("ann"), confirmed("bo"))
    log_approved(ann, bo, id, entry("Moby-Dik", [sea, short]))
    edit_book(ann, id, "Moby-Dik", Entry {
      ..entry("Moby-Dick", [sea, classic]),
      author: "Melville",
    })

    tab = lee.open_tab("/challenges/{id}/manage")
    expect comes_to_say(tab, ["1 book", "1 book", "1 book"])

    approve_all(bo, id)
    expect comes_to_say(tab, ["1 book", "1 book", free])
  })
}

test "a struck tick and a withdrawn change free their prompts" {
  play(() => {
    ((lee, id), ann, bo) = (three_prompts(), confirmed("ann"), confirmed("bo"))
    tab = lee.open_tab("/challenges/{id}/manage")
    _ = ann.send(Server.books.log(id, entry("Emma", [sea, classic])))
    bo.send(Server.approvals.approve(Seen.of(next_review(bo, id)), [sea], "Inland"))
    expect comes_to_say(tab, [free, "1 book", free])
    edit_book(ann, id, "Emma", entry("Emma", [classic, short]))
    expect comes_to_say(tab, [free, "1 book", "1 book"])
    ann.send(Server.books.withdraw_change(Seen.of(own_book(ann, id, "Emma"))))
    expect comes_to_say(tab, [free, "1 book", free])
  })
}

test "a disabled reader's books hold their prompts until the junk is cleared" {
  play(() => {
    ((lee, id), bo, cy) = (three_prompts(), confirmed("bo"), confirmed("cy"))
    log_approved(cy, bo, id, entry("Jaws", [sea]))
    _ = cy.send(Server.books.log(id, entry("Typee", [sea, short])))
    lee.send(Server.people.set_disabled(id_of(lee, "cy"), true))
    tab = lee.open_tab("/challenges/{id}/manage")
    expect comes_to_say(tab, ["2 books", free, "1 book"])

    tab.click("Clear junk")
    tab.click("Clear it")
    expect comes_to_say(tab, ["1 book", free, free])
  })
}

test "a new count doesn't hold up closing, and a closed challenge has counts but a draft doesn't" {
  play(() => {
    ((lee, id), ann, bo) = (three_prompts(), confirmed("ann"), confirmed("bo"))
    log_approved(ann, bo, id, entry("Moby-Dick", [sea]))
    _ = ann.send(Server.books.log(id, entry("Emma", [classic])))
    first_look = fresh_look(lee, id)
    edit_book(ann, id, "Emma", entry("Emma", [short]))
    lee.send(Server.manage.close(id, first_look))

    kill()
    start([])
    tab = lee.open_tab("/challenges/{id}/manage")
    expect tab.is_visible("Reopen challenge") and comes_to_say(tab, ["1 book", free, "1 book"])

    tab.visit("/challenges/{drafted(lee)}/manage")
    expect tab.count(css(".prompt-row")) == 4 and comes_to_say(tab, [])
  })
}

test "a book or a change that was sent back still holds its prompts" {
  play(() => {
    ((lee, id), ann, bo) = (three_prompts(), confirmed("ann"), confirmed("bo"))
    log_approved(ann, bo, id, entry("Moby-Dik", [sea]))
    edit_book(ann, id, "Moby-Dik", entry("Moby-Dick", [sea, classic]))
    _ = ann.send(Server.books.log(id, entry("Emma", [sea, short])))
    for _ in 0..2 {
      bo.send(Server.approvals.send_back(Seen.of(next_review(bo, id)), "Unread"))
    }

    tab = lee.open_tab("/challenges/{id}/manage")
    expect comes_to_say(tab, ["2 books", "1 book", "1 book"])
    expect not removes_prompt(lee, id, classic) and not removes_prompt(lee, id, short)
  })
}

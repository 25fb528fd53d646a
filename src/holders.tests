import calls { Seen }
import test_tabs { BrowserTab, css }
import server/scenarios { TestClient, anonymous, becomes_true, kill, start, wait }
import ./approvals
import ./books { Entry }
import ./fixtures {
  approve_all, classic, confirmed, drafted, edit_book, entry, fresh_look, id_of, log_approved,
  next_review, own_book, removes_prompt, sea, send_back_next, short, signed_in, three_prompts,
}
import ./main { play }
import ./manage
import ./people

with scenarios, test_tabs

const free = "Not ticked yet"

// The page takes up to about a second to follow someone else's change.
fn comes_to_say(tab: BrowserTab, counts: List<Text>) -> Bool {
  becomes_true(3s, () => tab.texts(css(".holder-count")) == counts)
}

// The open list's lines, and then any note.
fn lines(tab: BrowserTab) -> List<Text> {
  cells = tab.texts(css("dialog tbody td"))
  cells.chunks(4).map(line => line.join(", ")) + tab.texts(css("dialog p:is(.alert, .muted)"))
}

fn comes_to_list(tab: BrowserTab, expected: List<Text>) -> Bool {
  becomes_true(3s, () => lines(tab) == expected)
}

fn press_count(tab: BrowserTab, count: Str, prompt: Str) {
  wait(1s)  // The page ignores a press on a button that has only just appeared.
  tab.click("{count} ticked for {prompt}")
}

// Presses a count, reads its list, and closes that.
fn listed(tab: BrowserTab, count: Str, prompt: Str) -> List<Text> {
  press_count(tab, count, prompt)
  found = lines(tab)
  tab.click("Close")
  found
}

test "the counts follow what readers log, and say which prompts can go" {
  play(() => {
    ((lee, id), ann, bo, cy) = (three_prompts(), confirmed("ann"), confirmed("bo"), confirmed("cy"))
    tab = lee.open_tab("/challenges/{id}/manage")
    expect comes_to_say(tab, [free, free, free])

    _ = ann.send(Server.books.log(id, Entry {
      ..entry("Moby-Dick", [sea, classic]),
      author: "Melville",
    }))

    _ = cy.send(Server.books.log(id, Entry { ..entry("Jaws", [sea]), author: "Benchley" }))
    jaws = copy bo.send(Server.approvals.queue(id, none)).requests[1].review
    bo.send(Server.approvals.approve(Seen.of(jaws)))
    expect comes_to_say(tab, ["2 books", "1 book", free])
    expect listed(tab, "2 books", "Set at sea")
      == ["ann, Moby-Dick, Melville, Waiting", "cy, Jaws, Benchley, Approved"]
    expect removes_prompt(lee, id, short) and not removes_prompt(lee, id, classic)
    expect comes_to_say(tab, ["2 books", "1 book"])
  })
}

test "spares and the librarian's own books hold a prompt, and only librarians are told" {
  play(() => {
    ((lee, id), ann, bo) = (three_prompts(), confirmed("ann"), confirmed("bo"))
    for title in ["Moby-Dick", "Jaws"] { log_approved(ann, bo, id, entry(title, [sea])) }
    _ = lee.send(Server.books.log(id, entry("Typee", [sea])))
    tab = lee.open_tab("/challenges/{id}/manage")
    expect comes_to_say(tab, ["3 books", free, free])
    expect listed(tab, "3 books", "Set at sea") == [
      "ann, Moby-Dick, A. Writer, Approved",
      "ann, Jaws, A. Writer, Approved",
      "lee, Typee, A. Writer, Waiting",
    ]

    expect ann.send(Server.holders.counts(id)) fails e and e.kind is :forbidden
    expect ann.send(Server.holders.list(id, sea)) fails e and e.kind is :forbidden
    expect anonymous().send(Server.holders.counts(id)) fails e and e.kind is :signed_out
    expect anonymous().send(Server.holders.list(id, sea)) fails e and e.kind is :signed_out
  })
}

test "a book and its change hold a prompt once" {
  play(() => {
    ((lee, id), ann, bo) = (three_prompts(), confirmed("ann"), confirmed("bo"))
    log_approved(ann, bo, id, entry("Moby-Dik", [sea, short]))
    edit_book(ann, id, "Moby-Dik", Entry {
      ..entry("Moby-Dick", [sea, classic]),
      author: "Melville",
    })

    tab = lee.open_tab("/challenges/{id}/manage")
    expect comes_to_say(tab, ["1 book", "1 book", "1 book"])
    expect listed(tab, "1 book", "Set at sea") == ["ann, Moby-Dik, A. Writer, Approved"]
    expect listed(tab, "1 book", "Short") == ["ann, Moby-Dik, A. Writer, Approved"]
    press_count(tab, "1 book", "A classic")
    expect lines(tab) == ["ann, Moby-Dick, Melville, Change waiting"]

    approve_all(bo, id)
    expect comes_to_list(tab, ["ann, Moby-Dick, Melville, Approved"])
    tab.click("Close")
    expect comes_to_say(tab, ["1 book", "1 book", free])
    expect listed(tab, "1 book", "Set at sea") == ["ann, Moby-Dick, Melville, Approved"]
  })
}

test "a struck tick and a withdrawn change free their prompts" {
  play(() => {
    ((lee, id), ann, bo) = (three_prompts(), confirmed("ann"), confirmed("bo"))
    tab = lee.open_tab("/challenges/{id}/manage")
    _ = ann.send(Server.books.log(id, entry("Emma", [sea, classic])))
    bo.send(Server.approvals.approve(Seen.of(next_review(bo, id)), [sea], "Inland"))
    expect comes_to_say(tab, [free, "1 book", free])
    edit_book(ann, id, "Emma", entry("Emma", [classic, short]))
    expect comes_to_say(tab, [free, "1 book", "1 book"])
    press_count(tab, "1 book", "Short")
    ann.send(Server.books.withdraw_change(Seen.of(own_book(ann, id, "Emma"))))
    expect comes_to_list(tab, ["No book holds this prompt now."])
    tab.click("Close")
    expect comes_to_say(tab, [free, "1 book", free])
  })
}

test "a disabled reader's books hold their prompts until the junk is cleared" {
  play(() => {
    ((lee, id), bo, cy) = (three_prompts(), confirmed("bo"), confirmed("cy"))
    log_approved(cy, bo, id, entry("Jaws", [sea]))
    _ = cy.send(Server.books.log(id, entry("Typee", [sea, short])))
    lee.send(Server.people.set_disabled(id_of(lee, "cy"), true))
    tab = lee.open_tab("/challenges/{id}/manage")
    expect comes_to_say(tab, ["2 books", free, "1 book"])
    expect listed(tab, "2 books", "Set at sea")
      == ["cy, Jaws, A. Writer, Approved", "cy, Typee, A. Writer, Waiting"]
    expect listed(tab, "1 book", "Short") == ["cy, Typee, A. Writer, Waiting"]

    tab.click("Clear junk")
    tab.click("Clear it")
    expect comes_to_say(tab, ["1 book", free, free])
    expect listed(tab, "1 book", "Set at sea") == ["cy, Jaws, A. Writer, Approved"]
  })
}

test "a list has 20 books to a page, and falls back to the last page that's left" {
  play(() => {
    ((lee, id), ann) = (three_prompts(), confirmed("ann"))
    for n in 0..21 {
      _ = ann.send(Server.books.log(id, entry("Book {21 - n}", [sea])))
    }

    first_page = List.filled_by(20, n => "ann, Book {21 - n}, A. Writer, Waiting")
    tab = lee.open_tab("/challenges/{id}/manage")
    expect comes_to_say(tab, ["21 books", free, free])
    press_count(tab, "21 books", "Set at sea")
    expect lines(tab) == first_page
    tab.click("Next page")
    expect lines(tab) == ["ann, Book 1, A. Writer, Waiting"]

    ann.send(Server.books.remove(Seen.of(own_book(ann, id, "Book 1"))))
    expect comes_to_list(tab, first_page)
    for page in [Int.min_value(), -1, 0, Int.max_value()] {
      expect lee.send(Server.holders.list(id, sea, page)) == lee.send(Server.holders.list(id, sea))
    }
  })
}

test "a new count doesn't hold up closing, and a closed challenge has counts but a draft doesn't" {
  play(() => {
    ((lee, id), ann, bo) = (three_prompts(), confirmed("ann"), confirmed("bo"))
    log_approved(ann, bo, id, entry("Moby-Dick", [sea]))
    _ = ann.send(Server.books.log(id, entry("Emma", [classic])))
    first_look = fresh_look(lee, id)
    edit_book(ann, id, "Emma", entry("Emma", [short]))
    lee.send(Server.manage.close(id, first_look))

    kill()
    start([])
    tab = lee.open_tab("/challenges/{id}/manage")
    expect tab.is_visible("Reopen challenge") and comes_to_say(tab, ["1 book", free, "1 book"])
    expect listed(tab, "1 book", "Set at sea") == ["ann, Moby-Dick, A. Writer, Approved"]
    expect listed(tab, "1 book", "Short") == ["ann, Emma, A. Writer, Waiting"]

    tab.visit("/challenges/{drafted(lee)}/manage")
    expect tab.count(css(".prompt-row")) == 4 and comes_to_say(tab, [])
  })
}

// The change adds a tick for a classic, and Emma is ticked for sea and short.
fn have_both_sent_back(reader: TestClient, approver: TestClient, id: Text) {
  log_approved(reader, approver, id, entry("Moby-Dik", [sea]))
  edit_book(reader, id, "Moby-Dik", entry("Moby-Dick", [sea, classic]))
  _ = reader.send(Server.books.log(id, entry("Emma", [sea, short])))
  for _ in 0..2 { send_back_next(approver, id, "Unread") }
}

const one_left_out =
  "1 book isn't listed. It or its change was sent back, so only its reader can see it."

test "a book or a change that was sent back is counted, but isn't listed" {
  play(() => {
    ((lee, id), ann, bo) = (three_prompts(), confirmed("ann"), confirmed("bo"))
    have_both_sent_back(ann, bo, id)
    tab = lee.open_tab("/challenges/{id}/manage")
    expect comes_to_say(tab, ["2 books", "1 book", "1 book"])
    expect not removes_prompt(lee, id, classic) and not removes_prompt(lee, id, short)
    expect listed(tab, "2 books", "Set at sea")
      == ["ann, Moby-Dik, A. Writer, Approved", one_left_out]
    expect listed(tab, "1 book", "A classic") == [one_left_out]

    press_count(tab, "1 book", "Short")
    expect lines(tab) == [one_left_out]
    have_both_sent_back(bo, ann, id)
    expect comes_to_list(tab, [
      "2 books aren't listed. They or their changes were sent back, so only their readers can see them.",
    ])
  })
}

test "a librarian's own that were sent back are listed for them, and for no other librarian" {
  play(() => {
    ((lee, id), bo) = (three_prompts(), confirmed("bo"))
    address: Text = "/challenges/{id}/manage"
    (his, hers) = (lee.open_tab(address), signed_in("admin").open_tab(address))
    have_both_sent_back(lee, bo, id)
    expect comes_to_say(his, ["2 books", "1 book", "1 book"])
    expect listed(his, "1 book", "A classic") == ["lee, Moby-Dick, A. Writer, Change sent back"]
    expect listed(hers, "1 book", "A classic") == [one_left_out]

    // They follow the same list at the same time.
    for tab in [copy his, copy hers] { press_count(tab, "1 book", "Short") }
    _ = bo.send(Server.books.log(id, entry("Kim", [short])))
    kim = "bo, Kim, A. Writer, Waiting"
    expect comes_to_list(his, ["lee, Emma, A. Writer, Sent back", kim])
    expect comes_to_list(hers, [kim, one_left_out])
  })
}

test "an open list goes when its librarian is made a member" {
  play(() => {
    ((lee, id), ann, admin) = (three_prompts(), confirmed("ann"), signed_in("admin"))
    _ = ann.send(Server.books.log(id, entry("Emma", [sea])))
    tab = lee.open_tab("/challenges/{id}/manage")
    press_count(tab, "1 book", "Set at sea")
    admin.send(Server.people.set_role(id_of(admin, "lee"), :member))
    _ = ann.send(Server.books.log(id, entry("Kim", [sea])))
    expect comes_to_say(tab, []) and comes_to_list(tab, [])
  })
}

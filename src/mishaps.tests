// Lost replies, restarts, two devices, and screens that have been left open.
import calls { Seen }
import test_tabs { BrowserTab, css }
import server/scenarios { anonymous, becomes_true, kill, start, wait }
import ./approvals
import ./books
import ./cards
import ./challenges
import ./fixtures {
  classic, confirmed, day, drafted, entry, fresh_look, invited, joined, log_approved, next_review,
  opened, own_book, sea, send_back_next, signed_in, spring, three_prompts,
}
import ./main { play }
import ./manage
import ./prompts { Wording }
import ./saved/challenge { Details }
import ./standings

with scenarios

fn fill_in(tab: BrowserTab) {
  tab.type("Title", "Jaws")
  tab.type("Author", "Peter Benchley")
  tab.click("Set at sea")
}

test "a book is logged once, whatever the network does" with test_tabs {
  play(() => {
    (reader, id) = opened()
    tab = reader.open_tab("/challenges/{id}/log")
    fill_in(tab)
    tab.set_network(each(:lost_request(1), :lost_reply(1), :repeat(5s)))
    tab.click("Ask for approval")
    wait(45s)
    expect tab.texts(css(".book-name")) == ["Jaws by Peter Benchley"]
  })
}

test "a card is the same after a restart, even if an approval is then sent again" {
  play(() => {
    ((bo, id), ann) = (opened(), joined("ann"))
    log_approved(ann, bo, id, entry("Odyssey", [sea, classic]))
    _ = ann.send(Server.books.log(id, entry("Jaws", [sea])))
    approval = Server.approvals.approve(Seen.of(next_review(bo, id)))
    same_call = bo.with_header("idempotency-key", "k1")
    same_call.send(approval)
    card = ann.send(Server.cards.get(id))

    kill()
    start([])
    same_call.send(approval)
    expect card.score == 2 and ann.send(Server.cards.get(id)) == card
  })
}

test "an edit doesn't overwrite one from another device" with test_tabs {
  play(() => {
    (reader, id) = opened()
    address: Text =
      "/challenges/{id}/books/{reader.send(Server.books.log(id, entry("Jaws", [sea])))}"
    (laptop, phone) = (reader.open_tab(address), reader.open_tab(address, browser: "phone"))
    laptop.type("Title", "Typee")
    phone.type("Title", "Omoo")
    for tab in [laptop, phone] { tab.click("Save") }
    expect phone.has_text(css("body"), "This changed to “Typee” while you were editing")
    expect reader.send(Server.books.mine(id)).map(book => book.entry.title) == ["Typee"]
  })
}

test "a form to edit a book gives way when the book is removed on another device" with test_tabs {
  play(() => {
    ((_, id), ann) = (three_prompts(), confirmed("ann"))
    book_id = ann.send(Server.books.log(id, entry("Jaws", [sea])))
    tab = ann.open_tab("/challenges/{id}/books/{book_id}")
    expect tab.value("Title") == "Jaws"
    ann.send(Server.books.remove(Seen.of(own_book(ann, id, "Jaws"))))
    expect becomes_true(15s, () => tab.is_visible("That isn't one of your books"))
    expect not tab.is_visible("Save")
  })
}

test "the Approve screen gives way when the challenge closes" with test_tabs {
  play(() => {
    ((lee, id), ann, bo) = (three_prompts(), confirmed("ann"), confirmed("bo"))
    _ = ann.send(Server.books.log(id, entry("Jaws", [sea])))
    tab = bo.open_tab("/challenges/{id}/approve")
    expect tab.is_visible("Approve ann's Jaws")
    lee.send(Server.manage.close(id, fresh_look(lee, id)))
    expect becomes_true(15s, () => tab.is_visible("This challenge isn't open"))
    expect not tab.is_visible("Approve ann's Jaws")
  })
}

test "a form that was open when the challenge closed is refused" with test_tabs {
  play(() => {
    (librarian, id) = opened()
    tab = joined("ann").open_tab("/challenges/{id}/log")
    fill_in(tab)
    librarian.send(Server.manage.close(id, fresh_look(librarian, id)))
    tab.click("Ask for approval")
    expect tab.is_visible("This challenge has closed, so its books can't be changed.")
  })
}

test "after the last day, a book that was finished in time can still be logged" with test_tabs {
  play(() => {
    (reader, id) = opened()
    _ = reader.send(Server.manage.update(id, calls.Edit.of(spring(), Details {
      ..spring(),
      last_day: day("2027-02-20"),
    })))

    tab = reader.open_tab("/challenges/{id}/log")
    fill_in(tab)
    tab.click("Ask for approval")
    expect own_book(reader, id, "Jaws").entry.finished_on == day("2027-02-20")
  })
}

test "a visitor sees nothing of a challenge" {
  play(() => {
    ((_, id), visitor) = (opened(), anonymous())
    expect visitor.send(Server.challenges.list()) fails e and e.kind is :signed_out
    expect visitor.send(Server.challenges.overview(id)) fails e and e.kind is :signed_out
    expect visitor.send(Server.standings.list(id)) fails e and e.kind is :signed_out
    expect visitor.send(Server.cards.get(id)) fails e and e.kind is :signed_out
    expect visitor.send(Server.cards.ideas(id, sea)) fails e and e.kind is :signed_out
    expect visitor.send(Server.approvals.queue(id, none)) fails e and e.kind is :signed_out
  })
}

test "Delete doesn't take the work that another librarian did while it was being confirmed"
    with test_tabs {
  play(() => {
    (admin, (bo, _)) = (signed_in("admin"), invited("bo", :librarian))
    id = drafted(admin)
    tab = admin.open_tab("/challenges/{id}/manage")
    tab.click("Delete challenge")
    bo.send(Server.prompts.add(id, Wording { text: "A blue cover" }))
    wait(2s)
    tab.click("Delete it")
    expect bo.send(Server.challenges.list()).size == 1
    expect tab.has_text(css("body"), "has changed since")

    tab.click("Delete challenge")
    tab.click("Delete it")
    expect tab.is_visible("No challenges yet")
  })
}

test "Save stops once if the book was sent back while it was being edited" with test_tabs {
  play(() => {
    ((bo, id), ann) = (opened(), joined("ann"))
    book_id = ann.send(Server.books.log(id, entry("Emma", [sea])))
    tab = ann.open_tab("/challenges/{id}/books/{book_id}")
    tab.type("Note for whoever approves it (optional)", "Lovely")
    tab.set_network(:late_request(2s))
    tab.click("Save")
    send_back_next(bo, id, "It's all on land.")
    tab.set_network(:ok)
    wait(5s)
    expect own_book(ann, id, "Emma").progress == :sent_back("Admin", "It's all on land.")
    expect tab.is_visible("Admin sent this back: It's all on land.")

    tab.click("Ask again")
    emma = own_book(ann, id, "Emma")
    expect emma.progress is :waiting and emma.entry.note == "Lovely"
  })
}

test "Save stops once if the book was approved while it was being edited" with test_tabs {
  play(() => {
    ((bo, id), ann) = (opened(), joined("ann"))
    book_id = ann.send(Server.books.log(id, entry("Emma", [sea])))
    tab = ann.open_tab("/challenges/{id}/books/{book_id}")
    tab.click("A classic")
    bo.send(Server.approvals.approve(Seen.of(next_review(bo, id))))
    wait(2s)
    tab.click("Save")
    expect own_book(ann, id, "Emma").progress is :approved(_)

    tab.click("Save")
    expect own_book(ann, id, "Emma").entry.ticks == [sea, classic]
  })
}

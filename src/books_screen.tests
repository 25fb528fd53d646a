import calls { Seen }
import test_tabs { css }
import server/scenarios { becomes_true }
import ./approvals
import ./books
import ./cards
import ./fixtures {
  classic, edit_book, entry, fresh_look, joined, log_approved, opened, removes_prompt, sea,
  send_back_next, short,
}
import ./main { play }
import ./manage
import ./prompts
import ./saved/challenge { Prompt }

with scenarios

test "a reader logs a book, changes its ticks and removes it" with test_tabs {
  play(() => {
    (_, id) = opened()
    tab = joined("ann").open_tab("/challenges/{id}/books")
    expect tab.is_visible("No books yet")
    tab.click("Log a book")
    tab.type("Title", "Moby-Dick")
    tab.type("Author", "Herman Melville")
    tab.click("Ask for approval")
    expect tab.has_text(css("form"), "Tick at least one prompt.")

    tab.click("A classic")
    tab.click("Set at sea")
    tab.click("Ask for approval")
    expect tab.texts(css(".book-name")) == ["Moby-Dick by Herman Melville"]
    expect tab.texts(css(".ticks li")) == ["Set at sea", "A classic"]
    expect tab.is_visible("Waiting for approval") and tab.is_visible("Finished Mar 1, 2027")

    tab.click("Edit Moby-Dick")
    tab.click("Set at sea")
    tab.click("Short")
    tab.click("Save")
    expect tab.texts(css(".ticks li")) == ["A classic", "Short"]

    tab.click("Remove Moby-Dick")
    tab.click("Remove it")
    expect tab.is_visible("No books yet")
  })
}

test "a day that doesn't count is explained, and what was typed stays" with test_tabs {
  play(() => {
    (reader, id) = opened()
    tab = reader.open_tab("/challenges/{id}/log")
    tab.type("Title", "Emma")
    tab.type("Author", "Jane Austen")
    tab.type("Finished on", "2027-01-31")
    tab.click("A classic")
    tab.click("Ask for approval")
    expect tab.is_visible("Only books finished from Feb 1, 2027 to Apr 30, 2027 count.")
    expect tab.value("Title") == "Emma" and tab.is_checked("A classic")
  })
}

test "a closed challenge offers no way to change a book" with test_tabs {
  play(() => {
    (reader, id) = opened()
    _ = reader.send(Server.books.log(id, entry("Typee", [sea])))
    reader.send(Server.manage.close(id, fresh_look(reader, id)))
    tab = reader.open_tab("/challenges/{id}/books")
    expect tab.is_visible("Typee")
    for button in ["Log a book", "Edit Typee", "Remove Typee"] { expect not tab.is_visible(button) }
  })
}

test "the list says which prompt each book fills, with the latest book first" with test_tabs {
  play(() => {
    ((bo, id), ann) = (opened(), joined("ann"))
    log_approved(ann, bo, id, entry("Odyssey", [sea, classic]))
    for title in ["Jaws", "Typee"] { log_approved(ann, bo, id, entry(title, [sea])) }
    expect ann.open_tab("/challenges/{id}/books").texts(css(".list :is(cite, .status)"))
      == ["Typee", "Spare", "Jaws", "Fills “Set at sea”", "Odyssey", "Fills “A classic”"]
  })
}

test "a prompt that's removed while it's ticked in a form doesn't block the form" with test_tabs {
  play(() => {
    (librarian, id) = opened()
    tab = joined("ann").open_tab("/challenges/{id}/log?tick={sea}")
    tab.type("Title", "Typee")
    tab.type("Author", "Herman Melville")
    tab.click("A classic")
    librarian.send(Server.prompts.remove(id, Seen.of(Prompt { id: sea, text: "Set at sea" })))
    expect becomes_true(15s, () => not tab.is_visible("Set at sea"))
    tab.click("Ask for approval")
    expect tab.texts(css(".ticks li")) == ["A classic"]
  })
}

test "a prompt that was removed before its square's form opened doesn't block the form"
    with test_tabs {
  play(() => {
    (librarian, id) = opened()
    expect removes_prompt(librarian, id, sea)
    tab = joined("ann").open_tab("/challenges/{id}/log?tick={sea}")
    tab.type("Title", "Jaws")
    tab.type("Author", "Peter Benchley")
    tab.click("Ask for approval")
    expect tab.has_text(css("form"), "Tick at least one prompt.")

    tab.click("Short")
    tab.click("Ask for approval")
    expect tab.texts(css(".ticks li")) == ["Short"] and tab.is_visible("Waiting for approval")
    tab.visit("/challenges/{id}/log?tick={classic}")
    expect tab.is_checked("A classic") and not tab.is_checked("Short")
  })
}

test "a prompt that's removed just before the press on its square doesn't block the form"
    with test_tabs {
  play(() => {
    (librarian, id) = opened()
    tab = joined("ann").open_tab("/challenges/{id}")
    tab.click(css(".squares button", showing: "Set at sea"))
    expect removes_prompt(librarian, id, sea)
    tab.click("Log a book for this")
    tab.type("Title", "Jaws")
    tab.type("Author", "Peter Benchley")
    tab.click("Short")
    tab.click("Ask for approval")
    expect tab.texts(css(".ticks li")) == ["Short"]
  })
}

test "a reader sees both versions, asks again for a change and withdraws it" with test_tabs {
  play(() => {
    ((bo, id), ann) = (opened(), joined("ann"))
    log_approved(ann, bo, id, entry("Moby-Dik", [sea]))
    tab = ann.open_tab("/challenges/{id}/books")
    tab.click("Edit Moby-Dik")
    expect tab.count(css(".alert")) == 1 and tab.has_text(css(".alert"), "This book is approved.")
    tab.type("Title", "Moby-Dick")
    tab.type("Finished on", "2027-02-20")
    tab.click("Short")
    tab.click("Save")
    shown = css(".list :is(cite, .ticks li, .facts span, blockquote)")
    approved: List<Text> = [
      "Moby-Dik",
      "Set at sea",
      "Fills “Set at sea”",
      "Approved by Admin",
      "Finished Feb 10, 2027",
    ]
    both = approved + ["Moby-Dick", "Set at sea", "Short"]
    expect tab.texts(shown) == both + ["Waiting for approval", "Finished Feb 20, 2027"]
    tab.click("Card")
    expect tab.texts(css(".score, .tally .status, .squares cite"))
      == ["1 of 4 prompts filled", "1 book waiting for approval", "Moby-Dik"]

    send_back_next(bo, id, "It's 600 pages")
    expect becomes_true(15s, () => tab.texts(css(".tally .status")) == ["1 change sent back"])
    tab.click("My books")
    expect tab.texts(shown)
      == both + ["Sent back by Admin", "Finished Feb 20, 2027", "It's 600 pages"]
    tab.click("Edit Moby-Dik")
    expect tab.texts(css(".alert")) == [
      "You're editing your change. “Moby-Dik” counts as it was last approved, until someone approves this.",
      "Admin sent this back: It's 600 pages",
    ]
    expect tab.count(css(".forecast")) == 0
    expect tab.value("Title") == "Moby-Dick" and tab.is_checked("Short")
    tab.click("Ask again")
    expect tab.is_visible("Waiting for approval")

    tab.click("Remove Moby-Dik")
    expect tab.is_visible("Your score may go down.")
    tab.click("Cancel")
    tab.click("Withdraw the change to Moby-Dik")
    expect tab.texts(shown) == approved
    tab.click("Edit Moby-Dik")
    expect tab.value("Title") == "Moby-Dik" and not tab.is_checked("Short")
  })
}

test "a reader sees both reasons if a librarian sends back a book after its change was"
    with test_tabs {
  play(() => {
    ((lee, id), ann) = (opened(), joined("ann"))
    log_approved(ann, lee, id, entry("Jaws", [sea]))
    edit_book(ann, id, "Jaws", entry("Jaws", [sea, short]))
    send_back_next(lee, id, "Too long")
    lee.send(
      Server.approvals.send_back(Seen.of(ann.send(Server.cards.get(id)).books[0].review), "Unread")
    )
    expect ann.open_tab("/challenges/{id}/books")
        .texts(css(".list :is(.ticks li, blockquote, .alert)"))
      == ["Set at sea", "Short", "Unread", "Before that, Admin sent back your change: Too long"]
  })
}

test "a change can be seen, but not withdrawn, once the challenge has closed" with test_tabs {
  play(() => {
    ((lee, id), ann) = (opened(), joined("ann"))
    log_approved(ann, lee, id, entry("Jaws", [sea]))
    edit_book(ann, id, "Jaws", entry("Jaws", [short]))
    lee.send(Server.manage.close(id, fresh_look(lee, id)))
    tab = ann.open_tab("/challenges/{id}/books")
    expect tab.texts(css(".change .ticks li")) == ["Short"] and tab.count(css(".list button")) == 0
  })
}

import calls { Seen }
import test_tabs { css }
import server/scenarios { becomes_true }
import ./account { joined }
import ./books
import ./fixtures { classic, entry, fresh_look, log_approved, opened, sea }
import ./main { play }
import ./manage
import ./prompts
import ./saved/challenge { Prompt }

with scenarios

test "a reader logs a book, changes its ticks and removes it" with test_tabs {
  play(() => {
    (_, id) = opened()
    tab = joined("ann").open_tab("/challenges/{id}/books")
    expect tab.is_visible("No books yet")
    tab.click("Log a book")
    tab.type("Title", "Moby-Dick")
    tab.type("Author", "Herman Melville")
    tab.click("Ask for approval")
    expect tab.has_text(css("form"), "Tick at least one prompt.")

    tab.click("A classic")
    tab.click("Set at sea")
    tab.click("Ask for approval")
    expect tab.texts(css(".book-name")) == ["Moby-Dick by Herman Melville"]
    expect tab.texts(css(".ticks li")) == ["Set at sea", "A classic"]
    expect tab.is_visible("Waiting for approval") and tab.is_visible("Finished Mar 1, 2027")

    tab.click("Edit Moby-Dick")
    tab.click("Set at sea")
    tab.click("Short")
    tab.click("Save")
    expect tab.texts(css(".ticks li")) == ["A classic", "Short"]

    tab.click("Remove Moby-Dick")
    tab.click("Remove it")
    expect tab.is_visible("No books yet")
  })
}

test "a day that doesn't count is explained, and what was typed stays" with test_tabs {
  play(() => {
    (reader, id) = opened()
    tab = reader.open_tab("/challenges/{id}/log")
    tab.type("Title", "Emma")
    tab.type("Author", "Jane Austen")
    tab.type("Finished on", "2027-01-31")
    tab.click("A classic")
    tab.click("Ask for approval")
    expect tab.is_visible("Only books finished from Feb 1, 2027 to Apr 30, 2027 count.")
    expect tab.value("Title") == "Emma" and tab.is_checked("A classic")
  })
}

test "a closed challenge offers no way to change a book" with test_tabs {
  play(() => {
    (reader, id) = opened()
    _ = reader.send(Server.books.log(id, entry("Typee", [sea])))
    reader.send(Server.manage.close(id, fresh_look(reader, id)))
    tab = reader.open_tab("/challenges/{id}/books")
    expect tab.is_visible("Typee")
    for button in ["Log a book", "Edit Typee", "Remove Typee"] { expect not tab.is_visible(button) }
  })
}

test "the list says which prompt each book fills, with the latest book first" with test_tabs {
  play(() => {
    ((bo, id), ann) = (opened(), joined("ann"))
    log_approved(ann, bo, id, entry("Odyssey", [sea, classic]))
    for title in ["Jaws", "Typee"] { log_approved(ann, bo, id, entry(title, [sea])) }
    expect ann.open_tab("/challenges/{id}/books").texts(css(".list :is(cite, .status)"))
      == ["Typee", "Spare", "Jaws", "Fills “Set at sea”", "Odyssey", "Fills “A classic”"]
  })
}

test "a prompt that's removed while it's ticked in a form doesn't block the form" with test_tabs {
  play(() => {
    (librarian, id) = opened()
    tab = joined("ann").open_tab("/challenges/{id}/log?tick={sea}")
    tab.type("Title", "Typee")
    tab.type("Author", "Herman Melville")
    tab.click("A classic")
    librarian.send(Server.prompts.remove(id, Seen.of(Prompt { id: sea, text: "Set at sea" })))
    expect becomes_true(15s, () => not tab.is_visible("Set at sea"))
    tab.click("Ask for approval")
    expect tab.texts(css(".ticks li")) == ["A classic"]
  })
}

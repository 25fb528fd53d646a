import test_tabs { BrowserTab, css }
import server/scenarios { becomes_true }
import ./books
import ./fixtures {
  approve_all, classic, confirmed, entry, fresh_look, joined, log_approved, opened, sea,
  send_back_next, short, squares, three_prompts, translation,
}
import ./main { play }
import ./manage
import ./prompts
import ./standings

with scenarios

test "the card rearranges itself as books are approved" with test_tabs {
  play(() => {
    ((bo, id), ann) = (opened(), joined("ann"))
    tab = ann.open_tab("/")
    tab.click("Spring Reading")
    expect squares(tab) == ["Set at sea", "In translation", "A classic", "Short"]
    expect tab.is_visible("0 of 4 prompts filled")

    log_approved(ann, bo, id, entry("Odyssey", [sea, classic]))
    expect becomes_true(15s, () => tab.is_visible("1 of 4 prompts filled"))
    expect squares(tab) == ["Set at sea: Odyssey", "In translation", "A classic", "Short"]

    for title in ["Jaws", "Typee"] { log_approved(ann, bo, id, entry(title, [sea])) }
    expect becomes_true(15s, () => tab.texts(css(".spare cite")) == ["Typee"])
    expect squares(tab) == ["Set at sea: Jaws", "In translation", "A classic: Odyssey", "Short"]
    expect tab.is_visible("2 of 4 prompts filled") and not tab.is_visible("Full card!")

    for title in ["Candide", "Silk"] {
      log_approved(ann, bo, id, entry(title, [translation, short]))
    }

    expect becomes_true(15s, () => tab.is_visible("Full card!"))
  })
}

test "books that don't count yet are mentioned beside the score" with test_tabs {
  play(() => {
    ((bo, id), ann) = (opened(), joined("ann"))
    for title in ["Emma", "Jaws", "Typee"] {
      _ = ann.send(Server.books.log(id, entry(title, [sea])))
    }

    send_back_next(bo, id, "No")
    tab = ann.open_tab("/challenges/{id}")
    expect tab.texts(css(".score, .tally .status"))
      == ["0 of 4 prompts filled", "2 books waiting for approval", "1 book sent back"]
  })
}

test "the form foretells the moves that the card then reports" with test_tabs {
  play(() => {
    ((bo, id), ann) = (opened(), joined("ann"))
    log_approved(ann, bo, id, entry("Odyssey", [sea, translation]))
    log_approved(ann, bo, id, entry("Candide", [translation, classic]))
    log_approved(ann, bo, id, entry("Silk", [short]))
    tab = ann.open_tab("/challenges/{id}/log")
    tab.type("Title", "Jaws")
    tab.type("Author", "Peter Benchley")
    tab.click("Short")
    expect tab.has_text(css(".forecast"), "it would be a spare")
    tab.click("Set at sea")
    knock_ons: List<Text> = ["Odyssey moves to “In translation”", "Candide moves to “A classic”"]
    expect tab.is_visible("Once it's approved, this fills “Set at sea” and takes your score to 4.")
    expect tab.texts(css(".knock-on")) == knock_ons

    tab.click("Ask for approval")
    approve_all(bo, id)
    tab.visit("/challenges/{id}")
    expect squares(tab)
      == ["Set at sea: Jaws", "In translation: Odyssey", "A classic: Candide", "Short: Silk"]
    expect tab.texts(css(".step p"))[0] == "Jaws takes “Set at sea”"
    expect tab.texts(css(".knock-on")) == knock_ons
  })
}

fn open_square(tab: BrowserTab, number: Int) {
  tab.click(css(".squares li:nth-child({number}) > button"))
}

test "each square says whether another book for it would score" with test_tabs {
  play(() => {
    ((bo, id), ann) = (opened(), joined("ann"))
    log_approved(ann, bo, id, entry("Odyssey", [sea, classic]))
    log_approved(ann, bo, id, entry("Silk", [short]))
    tab = ann.open_tab("/challenges/{id}")
    expect tab.texts(css(".tile:has(.can-move) cite")) == ["Odyssey"]

    open_square(tab, 1)
    expect tab.is_visible("Approved by Admin on Mar 1, 2027")
    expect tab.texts(css(".advice p"))
      == ["Another book for this would still add a point:", "Odyssey moves to “A classic”"]
    tab.click("Close")
    open_square(tab, 4)
    expect tab.has_text(css(".advice"), "would be a spare")
    tab.click("Close")
    open_square(tab, 2)
    expect tab.is_visible("A book that fits this would add a point.")
    tab.click("Log a book for this")
    expect tab.is_checked("In translation") and not tab.is_checked("Set at sea")
  })
}

test "a square suggests other people's approved books, the most read first" with test_tabs {
  play(() => {
    ((ann, id), bo, cy) = (opened(), joined("bo"), joined("cy"))
    for title in ["Omoo", "Jaws", "Typee"] { log_approved(bo, ann, id, entry(title, [sea])) }
    log_approved(cy, ann, id, entry("JAWS", [sea]))
    log_approved(cy, ann, id, entry("Emma", [classic]))
    _ = cy.send(Server.books.log(id, entry("Unchecked", [sea])))
    _ = ann.send(Server.books.log(id, entry("Typee", [classic])))
    tab = ann.open_tab("/challenges/{id}")
    open_square(tab, 1)
    expect tab.texts(css(".ideas cite")) == ["Jaws", "Omoo"]
  })
}

test "a square suggests five books at most, and counts Işık and IŞIK as one" with test_tabs {
  play(() => {
    ((lee, id), ann, bo, cy) = (three_prompts(), confirmed("ann"), confirmed("bo"), confirmed("cy"))
    for title in ["Jaws", "Omoo", "Typee", "Mardi", "Kon-Tiki", "Işık"] {
      log_approved(bo, lee, id, entry(title, [sea]))
    }

    log_approved(cy, lee, id, entry("IŞIK", [sea]))
    tab = ann.open_tab("/challenges/{id}")
    open_square(tab, 1)
    expect tab.texts(css(".ideas cite")) == ["Işık", "Jaws", "Omoo", "Typee", "Mardi"]
  })
}

test "a librarian sends a book back from a card, where a member can only look" with test_tabs {
  play(() => {
    ((librarian, id), ann, bo) = (opened(), joined("ann"), confirmed("bo"))
    for title in ["Emma", "Jaws"] { log_approved(ann, bo, id, entry(title, [sea])) }
    ann_id = copy bo.send(Server.standings.list(id))[0].reader_id
    address: Text = "/challenges/{id}/standings/{ann_id}"
    (his, office) = (bo.open_tab(address), librarian.open_tab(address))
    for tab in [his, office] { open_square(tab, 1) }
    expect his.is_visible("Close") and not his.is_visible("Send back ann's Emma")

    office.click("Send back ann's Emma")
    office.type("Reason", "It's all on land.")
    office.click("Send it back")
    office.click("Close")
    expect squares(office)[0] == "Set at sea: Jaws"

    open_square(office, 1)
    expect office.is_visible("Send back ann's Jaws")
    librarian.send(Server.manage.close(id, fresh_look(librarian, id)))
    expect becomes_true(15s, () => not office.is_visible("Send back ann's Jaws"))
  })
}

test "the forecast still matches the card after the prompts are reordered" with test_tabs {
  play(() => {
    ((librarian, id), ann) = (opened(), joined("ann"))
    librarian.send(Server.prompts.move(id, short, sea))
    tab = ann.open_tab("/challenges/{id}/log")
    for prompt in ["Short", "Set at sea"] { tab.click(prompt) }
    expect tab.has_text(css(".forecast"), "fills “Set at sea”")
    log_approved(ann, librarian, id, entry("Jaws", [short, sea]))
    expect squares(ann.open_tab("/challenges/{id}"))
      == ["Short", "Set at sea: Jaws", "In translation", "A classic"]
  })
}

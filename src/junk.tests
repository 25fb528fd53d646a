// Clearing away the books that disabled readers have left.
import calls { Seen }
import test_tabs
import server/scenarios { stored_rows, TestClient }
import ./approvals
import ./books { Entry }
import ./cards
import ./fixtures {
  classic, confirmed, edit_book, entry, fresh_look, id_of, invited, joined, log_approved,
  log_sent_back, next_review, opened, own_book, removes_prompt, sea, send_back_next, short,
}
import ./main { play }
import ./manage
import ./people
import ./prompts
import ./saved/challenge { Prompt }

with scenarios

test "a librarian clears a disabled reader's unapproved books, and no others" with test_tabs {
  play(() => {
    ((_, id), (_, other_id), (lee, _)) = (opened(), opened(), invited("lee", :librarian))
    (ann, bo, cy) = (joined("ann"), confirmed("bo"), joined("cy"))
    log_approved(cy, lee, id, entry("Jaws", [sea]))
    log_sent_back(cy, lee, id, entry("Asdf", [short]), "Not read")
    log_sent_back(ann, lee, id, entry("Emma", [sea]), "Not read")
    for challenge_id in [copy id, copy other_id] {
      _ = cy.send(Server.books.log(challenge_id, entry("Kim", [classic])))
    }

    lee.send(Server.people.set_disabled(id_of(lee, "cy"), true))
    remove_short = Server.prompts.remove(id, Seen.of(Prompt { id: short, text: "Short" }))
    expect bo.send(Server.manage.clear_junk(id)) fails e and e.kind is :forbidden
    tab = lee.open_tab("/challenges/{id}/manage")
    tab.click("Clear junk")
    expect not tab.screen().contains("Asdf") and not tab.screen().contains("Not read")
    tab.click("Cancel")
    expect lee.send(remove_short) fails e and e.message.contains("has to stay")

    tab.click("Clear junk")
    tab.click("Clear it")
    expect bo.send(Server.approvals.queue(id, none)).requests.is_empty()
    lee.send(remove_short)
    expect lee.send(Server.cards.get(id, id_of(lee, "cy"))).score == 1
    expect own_book(ann, id, "Emma").progress == :sent_back("lee", "Not read")
    expect stored_rows("objections").size == 1

    lee.send(Server.manage.close(other_id, fresh_look(lee, other_id)))
    expect lee.send(Server.manage.clear_junk(other_id)) fails e and e.message.contains("has closed")
    expect next_review(bo, other_id).reading.title == "Kim"
    expect not lee.open_tab("/challenges/{other_id}/manage").is_visible("Clear junk")
  })
}

test "clearing junk drops a disabled reader's change, and the approved version stays" {
  is_sent_back = each(false, true)
  play(() => {
    ((lee, id), ann, (cy, cy_id)) = (opened(), joined("ann"), invited("cy"))
    for reader in [copy cy, copy ann] { log_approved(reader, lee, id, entry("Jaws", [sea])) }
    edit_book(ann, id, "Jaws", entry("Jaws", [sea, classic]))
    edit_book(cy, id, "Jaws", entry("Jaws", [sea, short]))
    if is_sent_back { send_back_next(lee, id, "Too long") }

    card = lee.send(Server.cards.get(id, cy_id))

    lee.send(Server.people.set_disabled(cy_id, true))
    lee.send(Server.manage.clear_junk(id))
    expect card.score == 1 and lee.send(Server.cards.get(id, cy_id)) == card
    expect lee.send(Server.approvals.queue(id, none)).requests.map(it => it.reader) == ["ann"]
    expect stored_rows("change_objections").is_empty() and removes_prompt(lee, id, short)
  })
}

test "a reader who is enabled while the question is on screen keeps their books" with test_tabs {
  play(() => {
    ((admin, id), (cy, cy_id)) = (opened(), invited("cy"))
    _ = cy.send(Server.books.log(id, entry("Kim", [classic])))
    admin.send(Server.people.set_disabled(cy_id, true))
    tab = admin.open_tab("/challenges/{id}/manage")
    tab.click("Clear junk")
    admin.send(Server.people.set_disabled(cy_id, false))
    tab.click("Clear it")
    expect tab.is_visible("Any junk has been cleared.")
    expect next_review(admin, id).reading.title == "Kim"
  })
}

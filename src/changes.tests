// Changing a book that has been approved.
import calls { Edit, Seen }
import server/scenarios { kill, start, stored_rows, TestClient }
import ./approvals
import ./books { Entry, Remark }
import ./cards
import ./fixtures {
  approve_all, classic, confirmed, day, edit_book, entry, fresh_look, joined, log_approved,
  next_review, opened, own_book, removes_prompt, sea, seen_as, send_back_next, short, spring,
  titles,
}
import ./main { play }
import ./manage
import ./prompts { Wording }
import ./saved/challenge { Details }

with scenarios

fn queued(member: TestClient, id: Text) -> List<Text> {
  member.send(Server.approvals.queue(id, none)).requests.map(it => it.review.reading.title)
}

test "a book counts as it was approved until its change is, less any added tick that's struck" {
  play(() => {
    ((_, id), ann, bo, cy) = (opened(), confirmed("ann"), confirmed("bo"), confirmed("cy"))
    for title in ["Moby-Dick", "Jaws"] { log_approved(ann, bo, id, entry(title, [sea])) }
    card = ann.send(Server.cards.get(id))
    edit_book(ann, id, "Moby-Dick", entry("Moby-Dick", [sea, classic, short]))
    expect titles(ann, id) == "Moby-Dick - - - / Jaws" and ann.send(Server.cards.get(id)) == card

    seen = Seen.of(next_review(cy, id))
    expect seen.value.reading.ticks == [sea, classic, short] and seen.value.replaces?.ticks == [sea]
    for outsider in [copy ann, joined("dee")] {
      for call in [Server.approvals.approve(seen), Server.approvals.send_back(seen, "No")] {
        expect outsider.send(call) fails e and e.kind is :forbidden
      }
    }

    expect cy.send(Server.approvals.approve(seen, [sea], "No")) fails e
      and e.message.contains("can be struck")
    cy.send(Server.approvals.approve(seen, [short], "It's 600 pages"))
    expect titles(ann, id) == "Jaws - Moby-Dick - / "
    moby = own_book(ann, id, "Moby-Dick")
    expect moby.progress == :approved("cy") and moby.struck?.prompts == ["Short"]

    edit_book(ann, id, "Moby-Dick", entry("Moby-Dick", [sea, classic, short]))
    expect queued(bo, id) == ["Moby-Dick"]
  })
}

test "neither version of a book can be repeated, and a corrected title keeps its place" {
  play(() => {
    ((bo, id), ann) = (opened(), joined("ann"))
    for title in ["Moby-Dik", "Typee"] { log_approved(ann, bo, id, entry(title, [sea])) }
    edit_book(ann, id, "Moby-Dik", entry("Moby-Dick", [sea]))
    expect titles(ann, id) == "Moby-Dik - - - / Typee"
    for title in ["Moby-Dik", "Moby-Dick"] {
      expect ann.send(Server.books.log(id, entry(title, [sea]))) fails e
        and e.message.contains("already logged")
      expect edit_book(ann, id, "Typee", entry(title, [sea])) fails e
        and e.message.contains("already logged")
    }

    _ = ann.send(Server.books.log(id, entry("Omoo", [sea])))
    bo.send(Server.approvals.approve(Seen.of(next_review(bo, id))))
    expect titles(ann, id) == "Moby-Dick - - - / Typee"
    _ = ann.send(Server.books.log(id, entry("Moby-Dik", [sea])))
  })
}

test "both versions hold the prompts and dates, and a change waits through a closing" {
  play(() => {
    ((lee, id), ann, bo) = (opened(), joined("ann"), confirmed("bo"))
    log_approved(ann, bo, id, entry("Emma", [classic]))
    edit_book(ann, id, "Emma", Entry { ..entry("Emma", [short]), finished_on: day("2027-02-20") })
    for (prompt_id, text) in [(classic, "A classic"), (short, "Short")] {
      expect not removes_prompt(lee, id, prompt_id)
      rewording = Edit.of(Wording { text }, Wording { text: "In space" })
      expect lee.send(Server.prompts.update(id, prompt_id, rewording)) fails e
        and e.message.contains("only its hint")
    }

    for details in [
      Details { ..spring(), first_day: day("2027-02-11") },
      Details { ..spring(), last_day: day("2027-02-19") },
    ] {
      expect lee.send(Server.manage.update(id, Edit.of(spring(), details))) fails e
        and e.message.contains("Someone has logged a book")
    }

    expect bo.send(Server.approvals.approve(Seen.of(next_review(bo, id)), [short], "No")) fails e
      and e.message.contains("has to remain")
    expect fresh_look(lee, id).value.waiting_count == 1
    lee.send(Server.manage.close(id, fresh_look(lee, id)))
    approval = Server.approvals.approve(Seen.of(next_review(bo, id)))
    expect bo.send(approval) fails e and e.message.contains("has closed")
    expect ann.send(Server.books.withdraw_change(Seen.of(own_book(ann, id, "Emma")))) fails e
      and e.message.contains("has closed")
    expect titles(ann, id) == "- - Emma - / "

    kill()
    start([])
    lee.send(Server.manage.open(id, fresh_look(lee, id)))
    bo.send(approval)
    expect titles(ann, id) == "- - - Emma / "
    expect removes_prompt(lee, id, classic)
  })
}

test "editing back withdraws a change, and an approved one can make a later book the spare" {
  play(() => {
    ((bo, id), ann) = (opened(), joined("ann"))
    for title in ["Moby-Dick", "Jaws"] { log_approved(ann, bo, id, entry(title, [sea])) }
    log_approved(ann, bo, id, entry("Emma", [short]))
    edit_book(ann, id, "Jaws", entry("Jaws", [sea, short]))
    edit_book(ann, id, "Jaws", entry("Jaws", [sea]))
    expect queued(bo, id).is_empty()

    edit_book(ann, id, "Jaws", entry("Jaws", [sea, short]))
    expect titles(ann, id) == "Moby-Dick - - Emma / Jaws"
    approve_all(bo, id)
    expect titles(ann, id) == "Moby-Dick - - Jaws / Emma"
  })
}

test "a square suggests a book only as it was approved, and not one of the reader's own changes" {
  play(() => {
    ((lee, id), ann, cy) = (opened(), joined("ann"), joined("cy"))
    log_approved(ann, lee, id, entry("Jaws", [sea]))
    edit_book(ann, id, "Jaws", entry("Jaws 2", [short]))
    expect cy.send(Server.cards.ideas(id, sea)).map(it => it.title) == ["Jaws"]
    expect cy.send(Server.cards.ideas(id, short)).is_empty()

    log_approved(cy, lee, id, entry("Jors", [classic]))
    edit_book(cy, id, "Jors", entry("Jaws", [classic]))
    expect cy.send(Server.cards.ideas(id, sea)).is_empty()
  })
}

test "a change that's sent back holds its prompts, until it's asked for again or withdrawn" {
  play(() => {
    ((lee, id), ann, bo) = (opened(), joined("ann"), confirmed("bo"))
    book_id = log_approved(ann, bo, id, entry("Moby-Dick", [sea]))
    card = ann.send(Server.cards.get(id))
    edit_book(ann, id, "Moby-Dick", entry("Moby-Dick", [sea, classic]))
    (first, wanted) = (Seen.of(next_review(bo, id)), entry("Moby-Dick", [sea, short]))
    edit_book(ann, id, "Moby-Dick", wanted)
    expect bo.send(Server.approvals.approve(first)) fails e and e.code == "changed_elsewhere"

    unaware = Seen.of(own_book(ann, id, "Moby-Dick"))
    send_back_next(bo, id, "It's 600 pages")
    expect queued(bo, id).is_empty() and ann.send(Server.cards.get(id)) == card
    expect removes_prompt(lee, id, classic) and not removes_prompt(lee, id, short)
    expect ann.send(Server.books.withdraw_change(unaware)) fails e and e.code == "changed_elsewhere"
    expect ann.send(
      Server.books.update(book_id, seen_as(:waiting), Edit.of(wanted, wanted))
    ) fails e and e.code == "changed_elsewhere"
    expect own_book(ann, id, "Moby-Dick").progress == :sent_back("bo", "It's 600 pages")

    edit_book(ann, id, "Moby-Dick", wanted)
    expect queued(bo, id) == ["Moby-Dick"] and titles(ann, id) == "Moby-Dick - - / "
    ann.send(Server.books.withdraw_change(Seen.of(own_book(ann, id, "Moby-Dick"))))
    expect queued(bo, id).is_empty() and removes_prompt(lee, id, short)
    expect titles(ann, id) == "Moby-Dick - / "
  })
}

test "a librarian sends back an approved book with its change made, and no reason is lost" {
  was_sent_back = each(false, true)
  play(() => {
    ((lee, id), ann, bo) = (opened(), joined("ann"), confirmed("bo"))
    log_approved(ann, bo, id, entry("Moby-Dick", [sea]))
    undo =
      Server.approvals.send_back(Seen.of(ann.send(Server.cards.get(id)).books[0].review), "Unread")
    edit_book(ann, id, "Moby-Dick", entry("Moby-Dick", [sea, classic]))
    change = Seen.of(next_review(bo, id))
    if was_sent_back { bo.send(Server.approvals.send_back(change, "Too new")) }
    expect bo.send(undo) fails e and e.kind is :forbidden
    lee.send(undo)
    expect ann.send(Server.cards.get(id)).score == 0 and queued(bo, id).is_empty()
    moby = own_book(ann, id, "Moby-Dick")
    expect moby.entry.ticks == [sea, classic] and moby.replaces is none
    expect moby.progress == :sent_back("Admin", "Unread")
    expect moby.change_remark
      == if was_sent_back { Remark { member: "bo", reason: "Too new" } } else { none }

    // The whole book now waits, and a look at just the change doesn't approve that.
    edit_book(ann, id, "Moby-Dick", moby.entry)
    expect stored_rows("change_objections").is_empty()
    expect bo.send(Server.approvals.approve(change)) fails e and e.kind is :not_found
  })
}

test "a strike of all that a change added can't be erased from a screen that never showed it" {
  play(() => {
    ((lee, id), ann, bo, emma) =
      (opened(), joined("ann"), confirmed("bo"), entry("Emma", [classic]))
    book_id = log_approved(ann, bo, id, emma)
    edit_book(ann, id, "Emma", entry("Emma", [sea, classic]))
    lee.send(Server.approvals.approve(Seen.of(next_review(lee, id)), [sea], "No sea"))
    expect ann.send(
      Server.books.update(book_id, seen_as(:approved("bo")), Edit.of(emma, emma))
    ) fails e and e.code == "changed_elsewhere"
    book = own_book(ann, id, "Emma")
    expect book.entry == emma
      and book.progress == :approved("Admin")
      and book.struck?.reason == "No sea"
  })
}

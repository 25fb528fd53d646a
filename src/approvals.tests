import calls { Edit }
import server/scenarios
import ./account
import ./books { Entry, Progress }
import ./cards
import ./challenges
import ./fixtures {
  approve_all, classic, confirmed, day, entry, feedback_on, fresh_look, joined, log_approved,
  next_review, opened, own_book, race, sea, seen_as,
}
import ./main { play }
import ./manage

with scenarios

test "not even a librarian can approve their own book, or send it back" {
  play(() => {
    ((librarian, id), bo) = (opened(), joined("bo"))
    _ = librarian.send(Server.books.log(id, entry("Emma", [classic])))
    expect librarian.send(Server.approvals.queue(id, none)).requests.is_empty()

    seen = Seen.of(next_review(bo, id))
    for call in [Server.approvals.approve(seen), Server.approvals.send_back(seen, "No")] {
      expect librarian.send(call) fails e
        and e.message == "Another member has to decide on your own book."
    }
  })
}

test "a reader can't approve her own book from a second account" {
  play(() => {
    ((_, id), ann, twin) = (opened(), joined("ann"), joined("ann+2"))
    _ = twin.send(Server.account.rename(Edit.of("ann+2", "Admin")))
    _ = ann.send(Server.books.log(id, entry("Moby-Dick", [sea])))
    seen = Seen.of(next_review(twin, id))
    for call in [Server.approvals.approve(seen), Server.approvals.send_back(seen, "No")] {
      expect twin.send(call) fails e and e.kind is :forbidden
    }

    expect own_book(ann, id, "Moby-Dick").progress is :waiting
    expect ann.send(Server.cards.get(id)).score == 0
  })
}

test "every edit needs fresh approval, but for one to the note" {
  emma = entry("Emma", [sea, classic])
  (edited, stays_approved) = each(
    (entry("Emma", [classic]), false),
    (entry("Kim", [sea, classic]), false),
    (Entry { ..emma, author: "Another" }, false),
    (Entry { ..emma, finished_on: day("2027-02-11") }, false),
    (Entry { ..emma, note: "Lovely" }, true),
    (entry("Emma", [classic, sea]), true),
  )

  play(() => {
    ((bo, id), ann) = (opened(), joined("ann"))
    book_id = log_approved(ann, bo, id, emma)
    _ = ann.send(Server.books.update(book_id, seen_as(:approved("Admin")), Edit.of(emma, edited)))
    expect own_book(ann, id, edited.title).progress
      == if stays_approved { :approved("Admin") } else { :waiting }
  })
}

test "a tick that's slipped in after the approver looked isn't approved" {
  play(() => {
    ((bo, id), ann) = (opened(), joined("ann"))
    book_id = ann.send(Server.books.log(id, entry("Emma", [classic])))
    seen = Seen.of(next_review(bo, id))
    _ = ann.send(
      Server.books.update(
        book_id,
        seen_as(:waiting),
        Edit.of(entry("Emma", [classic]), entry("Emma", [classic, sea])),
      )
    )
    for call in [Server.approvals.approve(seen), Server.approvals.send_back(seen, "No")] {
      expect bo.send(call) fails e and e.code == "changed_elsewhere"
    }
  })
}

test "a book that's sent back can't be approved until its reader asks again" {
  play(() => {
    ((ann, id), bo, emma) = (opened(), confirmed("bo"), entry("Emma", [sea]))
    book_id = ann.send(Server.books.log(id, emma))
    seen = Seen.of(next_review(bo, id))
    bo.send(Server.approvals.send_back(seen, "It's all on land."))
    expect own_book(ann, id, "Emma").progress == :sent_back("bo", "It's all on land.")
    expect bo.send(Server.approvals.approve(seen)) fails e and e.kind is :not_found

    progress = feedback_on(own_book(ann, id, "Emma"))
    _ = ann.send(Server.books.update(book_id, progress, Edit.of(emma, emma)))
    approve_all(bo, id)
    expect own_book(ann, id, "Emma").progress == :approved("bo")
  })
}

test "only a librarian can send back an approved book" {
  play(() => {
    ((librarian, id), ann, bo) = (opened(), joined("ann"), confirmed("bo"))
    _ = ann.send(Server.books.log(id, entry("Emma", [sea])))
    undo =
      Server.approvals.send_back(Seen.of(Review { ..next_review(bo, id), is_approved: true }), "No")
    approve_all(bo, id)
    expect bo.send(undo) fails e and e.kind is :forbidden
    librarian.send(undo)
    emma = own_book(ann, id, "Emma")
    expect emma.progress == :sent_back("Admin", "No")
    ann.send(Server.books.remove(Seen.of(emma)))
  })
}

test "closing takes note of the books that wait, which then can't be approved" {
  play(() => {
    ((librarian, id), ann) = (opened(), joined("ann"))
    none_waiting = fresh_look(librarian, id)
    _ = ann.send(Server.books.log(id, entry("Emma", [classic])))
    seen = Seen.of(next_review(librarian, id))
    expect librarian.send(Server.manage.close(id, none_waiting)) fails e
      and e.code == "changed_elsewhere"
    librarian.send(Server.manage.close(id, fresh_look(librarian, id)))
    expect librarian.send(Server.approvals.approve(seen)) fails e
      and e.message.contains("has closed")
  })
}

test "the queue's pages and its count leave out one's own books" {
  play(() => {
    ((bo, id), ann) = (opened(), joined("ann"))
    _ = bo.send(Server.books.log(id, entry("Mine", [sea])))
    for number in 1..=21 { _ = ann.send(Server.books.log(id, entry("{number}", [sea]))) }
    expect bo.send(Server.challenges.overview(id)).to_approve == 21
    first = bo.send(Server.approvals.queue(id, none))
    expect first.requests.size == 20 and first.requests[0].review.reading.title == "1"
    expect bo.send(Server.approvals.queue(id, first.next)).requests
        .map(it => it.review.reading.title)
      == ["21"]
  })
}

test "of three people who decide at once, exactly one succeeds" (seed: u32) {
  set_time_limit(2m)
  play(() => {
    (ann, id) = opened()
    (bo, cy, di) = (confirmed("bo"), confirmed("cy"), confirmed("di"))
    _ = ann.send(Server.books.log(id, entry("Emma", [classic])))
    seen = Seen.of(next_review(bo, id))
    replies = race(seed, [
      bo.new_call(Server.approvals.approve(seen)),
      cy.new_call(Server.approvals.send_back(seen, "No")),
      di.new_call(Server.approvals.approve(seen)),
    ])

    statuses: List<Int> = replies.map(reply => reply.status())
    endings: List<(List<Int>, Progress)> = [
      ([200, 403, 403], :approved("bo")),
      ([404, 200, 404], :sent_back("cy", "No")),
      ([403, 403, 200], :approved("di")),
    ]
    expect endings.has((statuses, own_book(ann, id, "Emma").progress))
  })
}

test "an edit that races an approval always ends up waiting" (seed: u32) {
  set_time_limit(2m)
  play(() => {
    ((bo, id), ann) = (opened(), joined("ann"))
    book_id = ann.send(Server.books.log(id, entry("Emma", [classic])))
    approval = Server.approvals.approve(Seen.of(next_review(bo, id)))
    change = Server.books.update(
      book_id,
      seen_as(:waiting),
      Edit.of(entry("Emma", [classic]), entry("Emma", [sea])),
    )
    replies = race(seed, [bo.new_call(approval), ann.new_call(change)])
    expect replies[0].status() == 200 or replies[0].text_at("code") == "changed_elsewhere"
    expect replies[1].status() == 200

    emma = own_book(ann, id, "Emma")
    expect emma.entry.ticks == [sea] and emma.progress is :waiting
  })
}

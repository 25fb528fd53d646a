import calls { Edit, Seen }
import server/scenarios { kill, move_clock, start }
import ./books
import ./fixtures {
  approve_all, classic, confirmed, entry, joined, log_approved, opened, own_book, sea, seen_as,
  short, titles, translation,
}
import ./main { play }

with scenarios

test "earlier books move to make room, and a spare steps in when one leaves" {
  play(() => {
    ((bo, id), ann) = (opened(), joined("ann"))
    log_approved(ann, bo, id, entry("Odyssey", [sea, translation]))
    log_approved(ann, bo, id, entry("Candide", [translation, classic]))
    expect titles(ann, id) == "Odyssey Candide - - / "
    log_approved(ann, bo, id, entry("Jaws", [sea]))
    log_approved(ann, bo, id, entry("Typee", [sea]))
    expect titles(ann, id) == "Jaws Odyssey Candide - / Typee"
    ann.send(Server.books.remove(Seen.of(own_book(ann, id, "Jaws"))))
    expect titles(ann, id) == "Typee Odyssey Candide - / "
  })
}

test "a book counts only with the ticks that were last approved" {
  play(() => {
    ((bo, id), ann) = (opened(), joined("ann"))
    book_id = ann.send(Server.books.log(id, entry("Jaws", [sea])))
    expect titles(ann, id) == "- - - - / "
    approve_all(bo, id)
    expect titles(ann, id) == "Jaws - - - / "
    _ = ann.send(
      Server.books.update(
        book_id,
        seen_as(:approved("Admin")),
        Edit.of(entry("Jaws", [sea]), entry("Jaws", [short])),
      )
    )
    expect titles(ann, id) == "Jaws - - - / "
    approve_all(bo, id)
    expect titles(ann, id) == "- - - Jaws / "
  })
}

test "a book that's approved late doesn't push off one that was logged after it" {
  play(() => {
    ((bo, id), ann) = (opened(), joined("ann"))
    for title in ["Jaws", "Typee"] { _ = ann.send(Server.books.log(id, entry(title, [sea]))) }
    typee = copy bo.send(Server.approvals.queue(id, none)).requests[1].review
    bo.send(Server.approvals.approve(Seen.of(typee)))
    approve_all(bo, id)
    expect titles(ann, id) == "Typee - - - / Jaws"
  })
}

test "a later approval comes later, even after a restart with the clock set back" {
  play(() => {
    ((bo, id), ann) = (opened(), joined("ann"))
    log_approved(ann, bo, id, entry("Typee", [sea]))
    kill()
    move_clock(-1h)
    start([])
    log_approved(ann, bo, id, entry("Jaws", [sea]))
    books = ann.send(Server.cards.get(id)).books
    expect books[1].approved_at < books[0].approved_at
    expect titles(ann, id) == "Typee - - - / Jaws"
  })
}

test "a card has no books from another reader or another challenge" {
  play(() => {
    ((bo, id), (_, other_id), ann) = (opened(), opened(), confirmed("ann"))
    log_approved(bo, ann, id, entry("Jaws", [sea]))
    log_approved(ann, bo, other_id, entry("Jaws", [sea]))
    expect titles(ann, id) == "- - - - / "
  })
}

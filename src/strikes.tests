// Striking out some of a book's ticks, and approving the rest.
import calls { Seen }
import server/scenarios { kill, start, stored_rows }
import ./approvals
import ./books { Entry, OwnBook, Struck }
import ./cards
import ./fixtures {
  classic, confirmed, edit_book, entry, id_of, joined, next_review, opened, own_book,
  removes_prompt, sea, short,
}
import ./main { play }
import ./manage
import ./people

with scenarios

test "an approver strikes a tick, and the reader sees that until she next saves the book" {
  play(() => {
    ((lee, id), ann, bo) = (opened(), confirmed("ann"), confirmed("bo"))
    book_id = ann.send(Server.books.log(id, entry("Emma", [sea, classic, short])))
    seen = Seen.of(next_review(bo, id))
    expect bo.send(Server.approvals.approve(seen, [sea, classic, short], "No")) fails e
      and e.message.contains("has to remain")
    expect bo.send(Server.approvals.approve(seen, [sea])) fails e and e.message.contains("Say why")
    expect bo.send(Server.approvals.approve(seen, [sea, 99], "No")) fails e
      and e.message.contains("can be struck")

    bo.send(Server.approvals.approve(seen, [sea, sea], "It's all on land"))
    expect ann.send(Server.cards.get(id)).score == 1
    expect bo.send(Server.approvals.queue(id, none)).requests.is_empty()
    expect removes_prompt(lee, id, sea)

    kill()
    start([])
    emma = entry("Emma", [classic, short])
    struck = Struck { member: "bo", prompts: ["Set at sea"], reason: "It's all on land" }
    expect own_book(ann, id, "Emma")
      == OwnBook { id: book_id, entry: emma, progress: :approved("bo"), struck }

    noted = Entry { ..emma, note: "Lovely" }
    edit_book(ann, id, "Emma", noted)
    expect own_book(ann, id, "Emma")
      == OwnBook { id: book_id, entry: noted, progress: :approved("bo") }
  })
}

test "a strike outlasts a librarian's send-back, and goes with its book" {
  is_junk = each(false, true)
  play(() => {
    ((lee, id), ann) = (opened(), joined("ann"))
    _ = ann.send(Server.books.log(id, entry("Emma", [sea, classic])))
    lee.send(Server.approvals.approve(Seen.of(next_review(lee, id)), [sea], "No sea"))
    lee.send(
      Server.approvals.send_back(Seen.of(ann.send(Server.cards.get(id)).books[0].review), "Unread")
    )
    emma = own_book(ann, id, "Emma")
    expect emma.progress == :sent_back("Admin", "Unread") and emma.struck?.reason == "No sea"

    if is_junk {
      lee.send(Server.people.set_disabled(id_of(lee, "ann"), true))
      lee.send(Server.manage.clear_junk(id))
    } else {
      ann.send(Server.books.remove(Seen.of(emma)))
    }

    expect stored_rows("strikes").is_empty()
  })
}

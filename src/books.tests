import server/scenarios
import ./fixtures {
  classic, day, drafted, entry, feedback_on, fresh_look, joined, opened, own_book, sea, seen_as,
  spring,
}
import ./main { play }
import ./manage
import ./prompts { Wording }
import ./saved/challenge { Prompt }

with scenarios

test "a book's ticks are saved once each, and have to be on the card" {
  play(() => {
    ((_, id), ann) = (opened(), joined("ann"))
    _ = ann.send(Server.books.log(id, entry(" Moby-Dick ", [classic, sea, classic])))
    expect own_book(ann, id, "Moby-Dick").entry.ticks == [sea, classic]
    expect ann.send(Server.books.log(id, entry("Emma", [classic, 99]))) fails e
      and e.message.contains("no longer on the card")
  })
}

test "a reader can't have the same book twice, however it's spelled" {
  play(() => {
    ((_, id), ann) = (opened(), joined("ann"))
    for reader in [copy ann, joined("bo")] {
      _ = reader.send(Server.books.log(id, entry("Moby-Dick", [sea])))
    }

    again = Entry { ..entry("moby  DICK!", [classic]), author: "a writer" }
    expect ann.send(Server.books.log(id, again)) fails e and e.message.contains("already logged")

    namesake = Entry { ..again, author: "Another Writer" }
    other_id = ann.send(Server.books.log(id, namesake))
    expect ann.send(
      Server.books.update(other_id, seen_as(:waiting), Edit.of(namesake, again))
    ) fails e and e.message.contains("already logged")
  })
}

test "a space or a mark that an approver can't see doesn't make a second book" {
  title = each("Moby\u{a0}Dick", "Mo\u{ad}by Dick", "Moby\u{200b} Dick")
  play(() => {
    (reader, id) = opened()
    _ = reader.send(Server.books.log(id, entry("Moby Dick", [sea])))
    expect reader.send(Server.books.log(id, entry(title, [classic]))) fails e
      and e.message.contains("already logged")
  })
}

test "a title may grow a lot when it's compared, but may not be a wide space" {
  play(() => {
    (reader, id) = opened()
    _ = reader.send(Server.books.log(id, entry("ﷺ".repeat(150), [sea])))
    longest = Entry { ..entry("ﷺ".repeat(150), [sea]), author: "ﷺ".repeat(100) }
    _ = reader.send(Server.books.log(id, longest))
    expect BookTitle.of("\u{3000}") is none
  })
}

fn takes_day(finished_on: Str, now: Str) -> Bool {
  check_day(day(finished_on), spring(), time.parse(now) else panic("not a time")) catch _ {
    return false
  }

  true
}

test "a book is finished within the dates, and not in the future" {
  days = ["2027-01-31", "2027-02-01", "2027-04-30", "2027-05-01"]
  expect days.map(it => takes_day(it, "2027-06-01T00:00:00Z")) == [false, true, true, false]
  expect not takes_day("2027-03-02", "2027-03-01T09:59:00Z")
  expect takes_day("2027-03-02", "2027-03-01T10:00:00Z")
}

test "a reader can log 200 books" {
  play(() => {
    (reader, id) = opened()
    for number in 1..=200 {
      _ = reader.send(Server.books.log(id, entry("{number}", [sea])))
    }

    expect reader.send(Server.books.log(id, entry("201", [sea]))) fails e
      and e.message.contains("up to 200")
  })
}

test "not even a librarian can edit or remove someone else's book" {
  play(() => {
    ((librarian, id), ann) = (opened(), joined("ann"))
    _ = ann.send(Server.books.log(id, entry("Emma", [classic])))
    emma = own_book(ann, id, "Emma")
    change = Edit.of(emma.entry, entry("Emma", [sea]))
    expect librarian.send(Server.books.update(emma.id, feedback_on(emma), change)) fails e
      and e.kind is :forbidden
    expect librarian.send(Server.books.remove(Seen.of(emma))) fails e and e.kind is :forbidden
  })
}

test "books can't change in a draft or a closed challenge" {
  play(() => {
    (librarian, id) = opened()
    expect librarian.send(Server.books.log(drafted(librarian), entry("Emma", [classic]))) fails e
      and e.message.contains("hasn't been opened")

    _ = librarian.send(Server.books.log(id, entry("Emma", [classic])))
    (emma, other) = (own_book(librarian, id, "Emma"), entry("Kim", [classic]))
    librarian.send(Server.manage.close(id, fresh_look(librarian, id)))
    expect librarian.send(Server.books.log(id, other)) fails e and e.message.contains("has closed")
    expect librarian.send(
      Server.books.update(emma.id, feedback_on(emma), Edit.of(emma.entry, other))
    ) fails e and e.message.contains("has closed")
    expect librarian.send(Server.books.remove(Seen.of(emma))) fails e
      and e.message.contains("has closed")
  })
}

test "a librarian can't pull a challenge out from under a book" {
  play(() => {
    (librarian, id) = opened()
    _ = joined("ann").send(Server.books.log(id, entry("Moby-Dick", [sea])))
    wording = Wording { text: "Set at sea" }
    reword = Server.prompts.update(id, sea, Edit.of(wording, Wording { text: "In space" }))
    expect librarian.send(reword) fails e and e.message.contains("only its hint")
    remove_prompt = Server.prompts.remove(id, Seen.of(Prompt { id: sea, text: wording.text }))
    expect librarian.send(remove_prompt) fails e and e.message.contains("has to stay")
    _ = librarian.send(Server.prompts.update(id, sea, Edit.of(wording, Wording {
      ..wording,
      hint: "Or a lake",
    })))

    for details in [
      Details { ..spring(), first_day: day("2027-02-11") },
      Details { ..spring(), last_day: day("2027-02-09") },
    ] {
      expect librarian.send(Server.manage.update(id, Edit.of(spring(), details))) fails e
        and e.message.contains("Someone has logged a book")
    }

    expect not librarian.send(Server.manage.get(id)).may_delete
    expect librarian.send(Server.manage.delete(id, fresh_look(librarian, id))) fails e
      and e.message.contains("close the challenge instead")
  })
}

import calls { Seen }
import test_tabs { BrowserTab, css }
import server/scenarios { becomes_true, kill, start, TestClient }
import ./approvals
import ./books
import ./cards
import ./fixtures {
  classic, confirmed, entry, fresh_look, id_of, invited, joined, log_approved, opened, sea, short,
  squares, three_prompts,
}
import ./main { play }
import ./manage
import ./people

with scenarios

test "readers are ranked by prompts filled, and not by books read" with test_tabs {
  play(() => {
    ((librarian, id), ann, bo, cy) = (opened(), joined("ann"), joined("bo"), joined("cy"))
    for title in ["Jaws", "Typee", "Omoo"] { log_approved(ann, librarian, id, entry(title, [sea])) }
    for reader in [cy, bo] {
      log_approved(reader, librarian, id, entry("Odyssey", [sea, classic]))
      log_approved(reader, librarian, id, entry("Jaws", [sea]))
    }

    for reader in [copy ann, copy librarian] {
      _ = reader.send(Server.books.log(id, entry("Silk", [short])))
    }

    tab = ann.open_tab("/challenges/{id}/standings")
    expect tab.texts(css("tbody :is(.figure, a, .me)")).join(" ")
      == "1 bo 2 0 1 cy 2 0 3 ann You 1 2"
    expect [1, 2, 3, 4].map(n => tab.count(css(".shelf .filled:nth-child({n})"))) == [3, 0, 2, 0]
    expect tab.is_visible("bo and cy share the lead with 2 of 4")

    librarian.send(Server.manage.close(id, fresh_look(librarian, id)))
    expect becomes_true(15s, () => tab.is_visible("bo and cy shared the win with 2 of 4"))
    tab.click("cy")
    expect tab.is_visible("cy's card")
    expect squares(tab) == ["Set at sea: Jaws", "In translation", "A classic: Odyssey", "Short"]

    tab.visit("/")
    expect tab.is_visible("You filled 1 of 4") and tab.count(css(".shelf .filled")) == 1
  })
}

test "a librarian can't take the lead by sending back a rival's books" with test_tabs {
  play(() => {
    ((admin, id), ann, bo) = (opened(), joined("ann"), confirmed("bo"))
    for title in ["Jaws", "Omoo"] { log_approved(ann, bo, id, entry(title, [sea, classic])) }
    log_approved(admin, bo, id, entry("Silk", [short]))
    for book in ann.send(Server.cards.get(id)).books {
      admin.send(Server.approvals.send_back(Seen.of(book.review), "No"))
    }

    tab = admin.open_tab("/challenges/{id}/standings")
    expect not tab.is_visible("Admin leads with 1 of 4") and tab.count(css(".leaders")) == 0
    expect table_text(tab) == "Admin Librarian You 1"
  })
}

// Each row's place, name, marks and score.
fn table_text(tab: BrowserTab) -> Text {
  cells = tab.texts(css("tbody :is(tr > :first-child .figure, a, .badge, .points)"))
  cells.filter(text => not text.is_empty()).join(" ")
}

fn score_points(reader: TestClient, approver: TestClient, id: Text, points: Int) {
  for number in 0..points {
    log_approved(reader, approver, id, entry("Book {number}", [sea, classic, short]))
  }
}

test "a librarian takes no place, and a closed challenge keeps the roles that it had"
    with test_tabs {
  play(() => {
    ((admin, id), (lee, lee_id)) = (opened(), invited("lee", :librarian))
    for (reader, points) in [
      (copy lee, 3),
      (joined("ann"), 2),
      (confirmed("bo"), 2),
      (joined("cy"), 1),
    ] {
      score_points(reader, admin, id, points)
    }

    tab = admin.open_tab("/challenges/{id}/standings")
    at_first = "1 ann 2 1 bo 2 3 cy 1 lee Librarian 3"
    expect table_text(tab) == at_first and tab.is_visible("ann and bo share the lead with 2 of 4")

    lee.send(Server.manage.close(id, fresh_look(lee, id)))
    admin.send(Server.people.set_role(id_of(admin, "ann"), :librarian))
    admin.send(Server.people.set_role(lee_id, :member))
    tab.reload()
    expect table_text(tab) == at_first

    // Closing it a second time changes nothing either.
    admin.send(Server.manage.close(id, fresh_look(admin, id)))
    kill()
    start([])
    tab.reload()
    expect table_text(tab) == at_first and tab.is_visible("ann and bo shared the win with 2 of 4")

    admin.send(Server.manage.open(id, fresh_look(admin, id)))
    expect becomes_true(15s, () => table_text(tab) == "1 lee 3 2 bo 2 3 cy 1 ann Librarian 2")
  })
}

test "librarians are listed by score, and an open screen follows a change of role" with test_tabs {
  play(() => {
    ((admin, id), ann, bo, cy) = (opened(), joined("ann"), confirmed("bo"), joined("cy"))
    score_points(admin, bo, id, 2)
    for (reader, points) in [(ann, 1), (bo, 1), (cy, 3)] { score_points(reader, admin, id, points) }
    tab = admin.open_tab("/challenges/{id}/standings")
    admin.send(Server.people.set_role(id_of(admin, "ann"), :librarian))
    admin.send(Server.people.set_role(id_of(admin, "cy"), :admin))
    in_order = "1 bo 1 cy Librarian 3 Admin Librarian You 2 ann Librarian 1"
    expect becomes_true(1s, () => table_text(tab) == in_order)
  })
}

// Ranks readers who are named a, B, c, D and e, and have these scores.
fn places(scores: List<Int>) -> Text {
  var rows = List<Standing>()
  for i, score in reverse scores {
    name = ["a", "B", "c", "D", "e"][i]
    rows.push(Standing {
      reader_id: name,
      name,
      is_me: false,
      is_librarian: false,
      score,
      spares: 0,
      squares: [],
    })
  }

  ranked(rows).map(row => "{row.place else 0}{row.name}").join(" ")
}

expect places([]) == ""
expect places([2, 2, 2]) == "1a 1B 1c"
expect places([1, 3, 50, 1, 3]) == "1c 2B 2e 4a 4D"

test "the standings begin with the first approved book" with test_tabs {
  play(() => {
    ((librarian, id), ann) = (opened(), joined("ann"))
    tab = librarian.open_tab("/challenges/{id}/standings")
    expect tab.is_visible("Nobody has scored yet")
    log_approved(ann, librarian, id, entry("Jaws", [sea, short]))
    expect becomes_true(15s, () => tab.is_visible("ann leads with 1 of 4"))
  })
}

test "over three leaders are counted and not named, and over ten readers can be searched"
    with test_tabs {
  set_time_limit(2m)
  play(() => {
    (lee, id) = three_prompts()
    for name in ["Ann", "Bo", "Cy"] { log_approved(joined(name), lee, id, entry("Jaws", [sea])) }
    tab = lee.open_tab("/challenges/{id}/standings")
    expect tab.is_visible("Ann, Bo, and Cy share the lead with 1 of 3")
    for count in 4..=11 {
      log_approved(joined("reader-{count}"), lee, id, entry("Jaws", [sea]))
      expect becomes_true(15s, () => tab.is_visible("{count} readers share the lead with 1 of 3"))
      expect tab.is_visible("Find a reader") == (count == 11)
    }

    tab.type("Find a reader", "Cy")
    expect becomes_true(1s, () => table_text(tab) == "1 Cy 1")
    expect tab.is_visible("11 readers share the lead with 1 of 3")
  })
}

test "the card of an id that's nobody's says that there's no such reader" with test_tabs {
  play(() => {
    ((_, id), ann) = (three_prompts(), confirmed("ann"))
    expect ann.open_tab("/challenges/{id}/standings/nobody").is_visible("There's no such reader")
  })
}

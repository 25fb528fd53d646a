import calls { Edit }
import test_tabs { css }
import server/scenarios { becomes_true, wait }
import ./approvals
import ./books
import ./fixtures {
  classic, confirmed, day, edit_book, entry, joined, log_approved, opened, own_book, sea, seen_as,
  send_back_next, short, three_prompts, translation,
}
import ./main { play }

with scenarios

test "a member reads the ticks and approves, and the reader's screen follows" with test_tabs {
  play(() => {
    ((_, id), ann) = (opened(), confirmed("ann"))
    _ = ann.send(Server.books.log(id, books.Entry {
      ..entry("Typee", [classic, sea]),
      note: "From 1846",
    }))

    expect ann.open_tab("/challenges/{id}/approve").is_visible("Nothing to approve")

    (hers, his) =
      (ann.open_tab("/challenges/{id}/books"), confirmed("bo").open_tab("/challenges/{id}/approve"))
    expect his.texts(css(".sections .badge")) == ["1"]
    expect his.texts(css(".claimed .wording, blockquote"))
      == ["Set at sea", "A classic", "From 1846"]
    expect his.is_visible("ann finished it on Feb 10, 2027")
    his.click("Approve ann's Typee")
    expect his.is_visible("Nothing to approve") and his.is_visible("You approved ann's book.")
    expect becomes_true(15s, () => hers.is_visible("Approved by bo"))
  })
}

test "a reader sees why a book was sent back, and asks again" with test_tabs {
  play(() => {
    ((_, id), ann) = (opened(), joined("ann"))
    _ = ann.send(Server.books.log(id, entry("Emma", [classic, sea])))
    his = confirmed("bo").open_tab("/challenges/{id}/approve")
    his.click("Send back ann's Emma")
    his.type("Reason", "It's all on land.")
    his.click("Send it back")
    expect his.is_visible("Nothing to approve")

    hers = ann.open_tab("/challenges/{id}/books")
    expect hers.is_visible("Sent back by bo") and hers.is_visible("It's all on land.")
    hers.click("Edit Emma")
    hers.click("Set at sea")
    hers.click("Ask again")
    expect becomes_true(15s, () => his.texts(css(".claimed .wording")) == ["A classic"])
  })
}

test "an approver strikes ticks, and the reader sees which and why" with test_tabs {
  play(() => {
    ((_, id), ann) = (opened(), joined("ann"))
    _ = ann.send(Server.books.log(id, entry("Emma", [sea, classic, short])))
    his = confirmed("bo").open_tab("/challenges/{id}/approve")
    for prompt in ["Set at sea", "A classic", "Short"] {
      his.click("Strike “{prompt}” on ann's Emma")
    }

    his.type("Reason for striking", "Long, and on land.")
    his.click("Approve ann's Emma")
    expect his.is_visible("At least one tick has to remain. If none fits, send it back.")

    his.click("Keep “A classic” on ann's Emma")
    expect his.texts(css(".struck .wording")) == ["Set at sea", "Short"]
    for reason in [" ", "x".repeat(501)] {
      his.type("Reason for striking", reason)
      his.click("Approve ann's Emma")
      expect own_book(ann, id, "Emma").progress is :waiting
    }

    his.type("Reason for striking", "Long, and on land.")
    his.click("Approve ann's Emma")
    expect his.is_visible("Nothing to approve")

    hers = ann.open_tab("/challenges/{id}/books")
    notice = "bo struck out “Set at sea”, “Short”: Long, and on land."
    expect hers.texts(css(".ticks li, .strike")) == ["A classic", notice]
    hers.click("Edit Emma")
    expect hers.is_visible(notice) and not hers.is_checked("Short")
    hers.click("Save")
    expect hers.is_visible("Approved by bo") and not hers.is_visible(notice)
  })
}

test "a strike is forgotten if the reader unticks that prompt first" with test_tabs {
  play(() => {
    ((bo, id), ann) = (opened(), joined("ann"))
    _ = ann.send(Server.books.log(id, entry("Emma", [sea, classic])))
    tab = bo.open_tab("/challenges/{id}/approve")
    tab.click("Strike “Set at sea” on ann's Emma")
    tab.type("Reason for striking", "No sea")
    edit_book(ann, id, "Emma", entry("Emma", [classic]))
    expect becomes_true(15s, () => not tab.is_visible("Reason for striking"))
    tab.click("Approve ann's Emma")
    expect tab.screen().contains("has changed since")
    tab.click("Approve ann's Emma")
    emma = own_book(ann, id, "Emma")
    expect emma.progress is :approved(_) and emma.struck is none
  })
}

test "Approve stops once if the ticks have changed under the approver's eyes" with test_tabs {
  play(() => {
    ((bo, id), ann) = (opened(), joined("ann"))
    book_id = ann.send(Server.books.log(id, entry("Emma", [classic])))
    tab = bo.open_tab("/challenges/{id}/approve")
    _ = ann.send(
      Server.books.update(
        book_id,
        seen_as(:waiting),
        Edit.of(entry("Emma", [classic]), entry("Emma", [sea])),
      )
    )
    expect becomes_true(15s, () => tab.is_visible("Set at sea"))
    tab.click("Approve ann's Emma")
    expect tab.has_text(css("body"), "has changed since")
      and own_book(ann, id, "Emma").progress is :waiting
    tab.click("Approve ann's Emma")
    expect own_book(ann, id, "Emma").progress is :approved(_)
  })
}

test "the slower of two approvers is told what happened" with test_tabs {
  play(() => {
    (reader, id) = opened()
    _ = reader.send(Server.books.log(id, entry("Emma", [classic])))
    address: Text = "/challenges/{id}/approve"
    (slow, quick) = (confirmed("bo").open_tab(address), confirmed("cy").open_tab(address))
    slow.set_network(:late_request(2s))
    slow.click("Approve Admin's Emma")
    quick.click("Approve Admin's Emma")
    wait(3s)
    expect slow.is_visible("Someone has already approved that book.")
    expect own_book(reader, id, "Emma").progress == :approved("cy")
  })
}

fn written_by(author: Str, title: Str) -> books.Entry {
  books.Entry { ..entry(title, [sea]), author }
}

test "an approver sees the reader's other books, and those by the same author at once"
    with test_tabs {
  play(() => {
    ((admin, id), (_, other_id), ann, bo) = (opened(), opened(), joined("ann"), confirmed("bo"))
    log_approved(admin, bo, id, written_by("Herman Melville", "Omoo"))
    log_approved(ann, bo, other_id, written_by("Herman Melville", "Mardi"))
    log_approved(ann, bo, id, written_by("Herman Melville", "Moby-Dick"))
    _ = ann.send(Server.books.log(id, written_by("Herman Melville", "Typee")))
    send_back_next(admin, id, "No")
    _ = ann.send(Server.books.log(id, written_by("Jane Austen", "Emma")))
    whale = "Moby-Dick; or, The Whale"
    _ = ann.send(Server.books.log(id, written_by("herman melville", whale)))

    tab = bo.open_tab("/challenges/{id}/approve")
    expect tab.texts(css(".same-author li")) == ["Moby-Dick by Herman Melville"]
    expect not tab.is_visible(css(".requests > li:last-child details li"))
    tab.click("ann's books by other authors (1)")
    expect tab.texts(css("details[open] li")) == ["Emma by Jane Austen"]
    expect not bo.post_call(Server.approvals.queue(id, none)).contains("Typee")

    _ = ann.send(Server.books.log(id, written_by("Peter Benchley", "Jaws")))
    expect becomes_true(15s, () => tab.count(css("details[open] li")) == 2)
    wait(1s)
    tab.click("Approve ann's {whale}")
    expect own_book(ann, id, whale).progress == :approved("bo")
  })
}

test "the queue marks what a change alters, and offers to strike only its added ticks"
    with test_tabs {
  play(() => {
    ((bo, id), ann) = (opened(), joined("ann"))
    log_approved(ann, bo, id, entry("Ema", [sea, translation]))
    edit_book(ann, id, "Ema", books.Entry {
      ..entry("Emma", [sea, classic, short]),
      author: "Jane Austen",
      finished_on: day("2027-02-20"),
    })

    tab = bo.open_tab("/challenges/{id}/approve")
    expect tab.texts(css(".sections .badge")) == ["1"]
    expect tab.texts(css(".alterations p")) == [
      "A change to an approved book",
      "Title was Ema, now Emma",
      "Author was A. Writer, now Jane Austen",
      "Day was Feb 10, 2027, now Feb 20, 2027",
    ]
    expect tab.texts(css(".claimed :is(.wording, .badge, button)")) == [
      "Set at sea", "A classic", "Added", "Strike", "Short", "Added", "Strike", "In translation",
      "Dropped",
    ]

    office = bo.open_tab("/challenges/{id}/manage")
    office.click("Close challenge")
    expect office.is_visible("1 book or change still waits for approval, and won't count.")

    tab.click("Strike “Short” on ann's Emma")
    tab.type("Reason for striking", "It's long.")
    tab.click("Approve ann's Emma")
    expect tab.is_visible("You approved ann's change.")
    expect own_book(ann, id, "Emma").entry.ticks == [sea, classic]
  })
}

test "a reader's other books include a waiting change of title, but no other change"
    with test_tabs {
  play(() => {
    ((bo, id), ann) = (opened(), joined("ann"))
    for title in ["Moby-Dik", "Typee"] { log_approved(ann, bo, id, written_by("Melville", title)) }
    edit_book(ann, id, "Moby-Dik", written_by("Melville", "Moby-Dick"))
    edit_book(ann, id, "Typee", books.Entry { ..written_by("Melville", "Typee"), ticks: [short] })
    _ = ann.send(Server.books.log(id, written_by("Melville", "Omoo")))
    tab = bo.open_tab("/challenges/{id}/approve")
    beside_omoo = css(".requests > li:last-child .same-author li")
    expect tab.texts(beside_omoo) == [
      "Moby-Dik by Melville",
      "Moby-Dick by Melville (a change that waits)",
      "Typee by Melville",
    ]
    expect tab.texts(css(".alterations :is(del, ins)")) == ["Moby-Dik", "Moby-Dick"]

    tab.click("Send back ann's Moby-Dick")
    expect tab.is_visible("Send back the change to “Moby-Dik”?")
    tab.type("Reason", "Not on my copy.")
    tab.click("Send it back")
    expect tab.texts(beside_omoo) == ["Moby-Dik by Melville", "Typee by Melville"]
  })
}

test "a book by the same author shows at once, even if the name is in Turkish capitals"
    with test_tabs {
  play(() => {
    ((lee, id), ann, bo) = (three_prompts(), confirmed("Ann"), confirmed("Bo"))
    log_approved(ann, lee, id, written_by("Elif Şafak", "Aşk"))
    _ = ann.send(Server.books.log(id, written_by("ELİF ŞAFAK", "İskender")))
    tab = bo.open_tab("/challenges/{id}/approve")
    expect tab.is_visible("Ann also has, by this author:") and tab.is_visible("Aşk by Elif Şafak")
  })
}

test "the queue shows 20 books at a time, with links to the later and the earliest" with test_tabs {
  play(() => {
    ((_, id), ann, bo) = (three_prompts(), confirmed("ann"), confirmed("bo"))
    all: List<Text> = List.filled_by(21, n => "Book {n + 1}")
    for title in all { _ = ann.send(Server.books.log(id, entry(title, [sea]))) }
    (tab, shown) = (bo.open_tab("/challenges/{id}/approve"), css(".requests .book-name cite"))
    expect tab.texts(css(".sections .badge")) == ["21"]
    expect tab.texts(shown) == all[..20] and not tab.is_visible("Earliest books")
    tab.click("Later books")
    expect tab.texts(shown) == ["Book 21"] and not tab.is_visible("Later books")
    tab.click("Earliest books")
    expect tab.texts(shown) == all[..20]
  })
}

import test_tabs { BrowserTab, css }
import server/scenarios { wait }
import ./books
import ./challenges
import ./fixtures {
  day, drafted, entry, fresh_look, invited, joined, log_approved, opened, own_book, sea, signed_in,
  spring,
}
import ./main { play }

test "a librarian drafts a challenge, which members can't see" with scenarios, test_tabs {
  play(() => {
    tab = signed_in("admin").open_tab("/")
    tab.click("New challenge")
    tab.type("Name", "Spring Reading")
    tab.type("First day", "2027-02-01")
    tab.type("Last day", "2027-01-31")
    tab.click("Create draft")
    expect tab.is_visible("The last day can't come before the first.")

    tab.type("Last day", "2027-04-30")
    tab.click("Create draft")
    tab.visit("/")
    expect tab.texts(css(".challenges h3")) == ["Spring Reading"]
    expect tab.is_visible("Feb 1, 2027 to Apr 30, 2027")
    expect joined("ann").open_tab("/").is_visible("No challenges yet")
  })
}

test "a member can't create a challenge" with scenarios, test_tabs {
  play(() => {
    ann = joined("ann")
    expect not ann.open_tab("/").is_visible("New challenge")
    expect ann.send(Server.manage.create(spring())) fails e and e.kind is :forbidden
  })
}

test "members see a challenge once it's open, which takes a prompt" with scenarios {
  play(() => {
    (librarian, ann) = (signed_in("admin"), joined("ann"))
    empty = librarian.send(Server.manage.create(spring()))
    expect librarian.send(Server.manage.open(empty, fresh_look(librarian, empty))) fails e
      and e.message.contains("Add a prompt")
    expect librarian.send(Server.manage.close(empty, fresh_look(librarian, empty))) fails e
      and e.message.contains("hasn't been opened")

    id = drafted(librarian)
    expect ann.send(Server.challenges.overview(id)) fails e and e.kind is :not_found
    librarian.send(Server.manage.open(id, fresh_look(librarian, id)))
    expect ann.send(Server.challenges.overview(id)).prompts.size == 4
  })
}

test "a closed challenge has to be reopened before it's changed" with scenarios {
  play(() => {
    (librarian, id) = opened()
    rename = Server.manage.update(id, Edit.of(spring(), Details { ..spring(), title: "Thaw" }))
    librarian.send(Server.manage.close(id, fresh_look(librarian, id)))
    expect librarian.send(rename) fails e and e.message.contains("Reopen it first")
    expect librarian.send(Server.manage.delete(id, fresh_look(librarian, id))) fails e
      and e.message.contains("Reopen it first")
    librarian.send(Server.manage.open(id, fresh_look(librarian, id)))
    expect librarian.send(rename).title == "Thaw"
  })
}

test "a member can't edit, open, close or delete a challenge" with scenarios {
  play(() => {
    ((librarian, id), ann) = (opened(), joined("ann"))
    seen = fresh_look(librarian, id)
    expect ann.send(Server.manage.update(id, Edit.of(spring(), spring()))) fails e
      and e.kind is :forbidden
    for call in [
      Server.manage.open(id, seen),
      Server.manage.close(id, seen),
      Server.manage.delete(id, seen),
    ] {
      expect ann.send(call) fails e and e.kind is :forbidden
    }
  })
}

test "a librarian writes and orders the prompts" with scenarios, test_tabs {
  play(() => {
    librarian = signed_in("admin")
    tab = librarian.open_tab("/challenges/{drafted(librarian)}/manage")
    tab.type("New prompt", "A blue cover")
    tab.click("Add prompt")
    tab.click("A debut novel")
    tab.click("Remove A classic")
    tab.click("Edit Short")
    tab.type("Prompt", "Very short")
    tab.click("Save prompt")
    tab.focus(css("li:first-child > button"))
    for key in ["space", "arrowdown", "space"] { tab.press(key) }

    // Their own changes don't hold up their next decision.
    tab.click("Open to readers")
    expect tab.is_visible("Close challenge")

    tab.reload()
    expect tab.texts(css(".prompt-row b"))
      == ["In translation", "Set at sea", "Very short", "A blue cover", "A debut novel"]
  })
}

test "a librarian renames, opens, closes, reopens and deletes a challenge"
    with scenarios, test_tabs {
  play(() => {
    librarian = signed_in("admin")
    _ = drafted(librarian)
    tab = librarian.open_tab("/")
    tab.click("Spring Reading")
    tab.type("Name", "Thaw")
    tab.click("Save details")
    expect tab.texts(css("h1, .dates .badge")) == ["Thaw", "Draft"]
    tab.click("Open to readers")
    expect tab.is_visible("60 days left")
    tab.click("Close challenge")
    tab.click("Close it")
    expect tab.is_visible("Closed") and not tab.is_visible("Add prompt")
    tab.click("Reopen challenge")
    tab.click("Delete challenge")
    tab.click("Delete it")
    expect tab.is_visible("No challenges yet")
  })
}

test "closing warns of the books that still wait" with scenarios, test_tabs {
  play(() => {
    ((librarian, id), ann) = (opened(), joined("ann"))
    log_approved(ann, librarian, id, entry("Omoo", [sea]))
    for reader in [ann, copy librarian] {
      _ = reader.send(Server.books.log(id, entry("Jaws", [sea])))
    }

    tab = librarian.open_tab("/challenges/{id}/manage")
    tab.click("Close challenge")
    expect tab.is_visible("2 books or changes still wait for approval, and won't count.")
  })
}

test "closing is refused once after a challenge gains its first book or loses its last"
    with scenarios {
  is_removed = each(false, true)
  play(() => {
    ((librarian, id), ann) = (opened(), joined("ann"))
    var seen = fresh_look(librarian, id)
    log_approved(ann, librarian, id, entry("Jaws", [sea]))
    if is_removed {
      seen = fresh_look(librarian, id)
      ann.send(Server.books.remove(Seen.of(own_book(ann, id, "Jaws"))))
    }

    expect librarian.send(Server.manage.close(id, seen)) fails e and e.code == "changed_elsewhere"
    librarian.send(Server.manage.close(id, fresh_look(librarian, id)))
  })
}

test "challenges are grouped by stage, with the latest first" with scenarios, test_tabs {
  play(() => {
    ((librarian, id), _) = (opened(), opened())
    librarian.send(Server.manage.close(id, fresh_look(librarian, id)))
    for (title, first_day) in [("B", "2027-02-02"), ("C", "2027-02-03"), ("A", "2027-02-01")] {
      _ = librarian.send(Server.manage.create(Details {
        ..spring(),
        title,
        first_day: day(first_day),
      }))
    }

    expect librarian.open_tab("/").texts(css("h2, h3"))
      == ["Open now", "Spring Reading", "Drafts", "C", "B", "A", "Finished", "Spring Reading"]
  })
}

type Meanwhile = nothing | new_prompt | removed_prompt | new_dates | new_stage

fn Meanwhile.happen(self, tab: BrowserTab, stage: Stage) {
  if self is :nothing { return }
  if stage is :closed { tab.click("Reopen challenge") }
  match self {
    :new_prompt => tab.click("A debut novel")
    :removed_prompt => tab.click("Remove Short")
    :new_dates => {
      tab.type("Last day", "2027-05-31")
      tab.click("Save details")
    }
    else => if stage is :draft { tab.click("Open to readers") }
  }

  ends_closed = if self is :new_stage { stage != :closed } else { stage == :closed }
  if ends_closed {
    tab.click("Close challenge")
    tab.click("Close it")
  }
}

test "a librarian's decision takes effect just if the challenge is still as they saw it"
    with scenarios, test_tabs {
  set_time_limit(5m)
  meanwhile = each(Meanwhile.all)
  decisions: List<(Stage, List<Text>)> = [
    (:draft, ["Open to readers"]),
    (:draft, ["Delete challenge", "Delete it"]),
    (:open, ["Delete challenge", "Delete it"]),
    (:open, ["Close challenge", "Close it"]),
    (:closed, ["Reopen challenge"]),
  ]
  (stage, presses) = each(decisions)
  play(() => {
    (admin, (bo, _)) = (signed_in("admin"), invited("bo", :librarian))
    address: Text = "/challenges/{drafted(admin)}/manage"
    quick = bo.open_tab(address)
    if stage != :draft { quick.click("Open to readers") }
    if stage is :closed { Meanwhile.new_stage.happen(quick, :open) }

    slow = admin.open_tab(address)
    slow.set_network(:late_request(20s))
    for button in presses { slow.click(button) }
    meanwhile.happen(quick, stage)
    before = bo.send(Server.challenges.list())
    wait(1m)
    expect (bo.send(Server.challenges.list()) != before) == (meanwhile is :nothing)
  })
}

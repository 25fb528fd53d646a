// Who may approve books, and how a librarian decides that.
import calls { Edit, Seen }
import test_tabs { css }
import server/scenarios { becomes_true, kill, start, TestClient }
import ./account
import ./approvals
import ./books
import ./cards
import ./fixtures {
  approve_all, classic, confirmed, entry, id_of, invited, joined, next_review, opened, sea,
  signed_in,
}
import ./main { play }
import ./people

with scenarios

fn confirmed_names(librarian: TestClient) -> List<Text> {
  librarian.send(Server.people.list()).filter(it => it.is_confirmed).map(it => it.name)
}

test "an unconfirmed member sees the waiting books, and is told to ask a librarian" with test_tabs {
  play(() => {
    ((admin, id), ann, twin, bo) = (opened(), joined("ann"), joined("ann+2"), confirmed("bo"))
    _ = twin.send(Server.account.rename(Edit.of("ann+2", "Admin")))
    tab = twin.open_tab("/challenges/{id}/approve")
    expect tab.is_visible("Nothing is waiting")
    _ = ann.send(Server.books.log(id, entry("Moby-Dick", [sea])))
    expect becomes_true(15s, () => tab.is_visible("Moby-Dick"))
    expect tab.is_visible("To approve books, ask a librarian to confirm you.")
    expect tab.count(css(".requests button, .sections .badge")) == 0
    expect not tab.has_text(css("main"), "Approve")

    confirm_twin = Server.people.set_confirmed(id_of(admin, "ann+2"), true)
    for member in [twin, copy bo] {
      expect member.send(confirm_twin) fails e and e.kind is :forbidden
    }

    expect ann.send(Server.cards.get(id)).score == 0
    approve_all(bo, id)
    expect ann.send(Server.cards.get(id)).score == 1
  })
}

test "undoing a confirmation takes effect at once, and an invitation confirms" with test_tabs {
  play(() => {
    ((_, id), (lee, _)) = (opened(), invited("lee", :librarian))
    (ann, bo) = (joined("ann"), joined("bo"))
    office = lee.open_tab("/people")
    office.click("Confirm bo@example.com")
    expect office.texts(css("tbody .status")) == ["Not needed", "No", "Yes", "Yes"]

    _ = ann.send(Server.books.log(id, entry("Moby-Dick", [sea])))
    _ = ann.send(Server.books.log(id, entry("Emma", [classic])))
    tab = bo.open_tab("/challenges/{id}/approve")
    tab.click("Approve ann's Moby-Dick")
    approve_emma = Server.approvals.approve(Seen.of(next_review(bo, id)))
    office.click("Unconfirm bo@example.com")
    expect bo.send(approve_emma) fails e and e.message == "Ask a librarian to confirm you first."
    expect becomes_true(1s, () => not tab.is_visible("Approve ann's Emma"))
    expect ann.send(Server.cards.get(id)).score == 1

    (dee, _) = invited("dee", inviter: lee)
    dee.send(approve_emma)
    expect ann.send(Server.cards.get(id)).score == 2

    kill()
    start([])
    expect confirmed_names(lee) == ["lee", "dee"]
  })
}

test "a change of role leaves the mark alone, and a librarian doesn't need it" with test_tabs {
  is_confirmed = each(false, true)
  play(() => {
    ((admin, id), bo) = (opened(), if is_confirmed { confirmed("bo") } else { joined("bo") })
    for title in ["Jaws", "Omoo"] { _ = admin.send(Server.books.log(id, entry(title, [sea]))) }
    admin.send(Server.people.set_role(id_of(admin, "bo"), :librarian))
    expect confirmed_names(admin).has("bo") == is_confirmed
    expect admin.open_tab("/people").texts(css("tbody .status"))
      == ["Not needed", if is_confirmed { "Yes" } else { "Not needed" }]
    bo.send(Server.approvals.approve(Seen.of(next_review(bo, id))))

    admin.send(Server.people.set_role(id_of(admin, "bo"), :member))
    reply = bo.post_call(Server.approvals.approve(Seen.of(next_review(bo, id))))
    expect reply.status() == if is_confirmed { 200 } else { 403 }
  })
}

test "only someone's first invitation confirms them" {
  play(() => {
    (admin, _) = (signed_in("admin"), joined("ann"))
    expect admin.post_call(Server.people.invite("ann", "ann@example.com", :member)).status() == 409
    invite_dee = Server.people.invite("dee", "dee@example.com", :member)
    admin.send(invite_dee)
    expect confirmed_names(admin) == ["dee"]

    dee_id = id_of(admin, "dee")
    admin.send(Server.people.set_confirmed(dee_id, false))
    admin.send(invite_dee)
    expect confirmed_names(admin).is_empty()

    admin.send(Server.people.withdraw(dee_id))
    expect admin.send(Server.people.set_confirmed(dee_id, true)) fails e and e.kind is :not_found
  })
}

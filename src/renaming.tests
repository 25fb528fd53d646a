// A librarian or an admin mends someone else's name.
import calls { Edit }
import test_tabs { BrowserTab, css }
import server/scenarios { anonymous, becomes_true, kill, start }
import ./books { Progress }
import ./fixtures {
  classic, confirmed, entry, fresh_look, id_of, invited, log_approved, opened, own_book, sea,
  signed_in,
}
import ./main { play }
import ./manage
import ./people { Person }
import ./roles { Role }
import ./standings
import ./account

with scenarios

fn rename_by_form(office: BrowserTab, whom: Str, name: Str) {
  office.click("Rename {whom}@example.com")
  office.type("New name", name)
  office.click("Save name")
}

test "a librarian mends a disabled winner's name, and nothing else changes" with test_tabs {
  play(() => {
    ((_, id), (lee, _), ann, (bo, bo_id)) =
      (opened(), invited("lee", :librarian), confirmed("ann"), invited("bo"))
    log_approved(bo, ann, id, entry("Jaws", [sea]))
    log_approved(bo, ann, id, entry("Emma", [classic]))
    log_approved(ann, bo, id, entry("Omoo", [sea]))
    lee.send(Server.manage.close(id, fresh_look(lee, id)))
    _ = bo.send(Server.account.rename(Edit.of("bo", "Rude words")))
    tab = ann.open_tab("/challenges/{id}/standings")
    expect tab.is_visible("Rude words won with 2 of 4")

    office = lee.open_tab("/people")
    office.click("Disable bo@example.com")
    before = lee.send(Server.people.list())
    rename_by_form(office, "bo", "Bo")
    expect office.count(css("dialog[open]")) == 0 and not office.screen().contains("Rude words")
    expect becomes_true(15s, () => tab.is_visible("Bo won with 2 of 4"))

    if each(false, true) {
      kill()
      start([])
    }

    expect ann.send(Server.standings.list(id)).map(it => (it.name, it.place else 0, it.score))
      == [("Bo", 1, 2), ("ann", 2, 1)]
    expect own_book(ann, id, "Omoo").progress == Progress.approved("Bo")
    expect lee.send(Server.people.list())
      == before.map(it => if it.id == bo_id { Person { ..it, name: "Bo" } } else { it })
    expect before.any(it => it.id == bo_id and it.is_disabled)
  })
}

test "a librarian is asked before their rename overwrites one that was made meanwhile"
    with test_tabs {
  play(() => {
    ((lee, _), cy) = (invited("lee", :librarian), confirmed("cy"))
    office = lee.open_tab("/people")
    office.click("Rename cy@example.com")
    office.type("New name", "Cyrus")
    _ = cy.send(Server.account.rename(Edit.of("cy", "Cyril")))
    office.click("Save name")
    expect office.has_text(css("dialog"), "This changed to “Cyril” while you were editing.")
    expect cy.send(Server.account.my_name()) == "Cyril"

    office.click("Keep mine")
    office.click("Save name")
    expect cy.send(Server.account.my_name()) == "Cyrus"
  })
}

test "whoever may disable someone can rename them, whatever state their account is in"
    with test_tabs {
  set_time_limit(2m)
  (own_role, their_role) = (each(Role.librarian, :admin), each(Role.all))
  (has_accepted, is_disabled) = (each(false, true), each(false, true))
  play(() => {
    (admin, (lee, _)) = (signed_in("admin"), invited("lee", own_role))
    admin.send(Server.people.invite("cy", "cy@example.com", their_role))
    if has_accepted { _ = invited("cy", their_role) }
    cy_id = id_of(admin, "cy")
    admin.send(Server.people.set_disabled(cy_id, is_disabled))
    may_disable = lee.post_call(Server.people.set_disabled(cy_id, is_disabled)).status() == 200

    (office, before) = (lee.open_tab("/people"), admin.send(Server.people.list()))
    expect office.is_visible("Rename cy@example.com") == may_disable
    expect not office.is_visible("Rename lee@example.com")
    if not may_disable { return }
    rename_by_form(office, "cy", "Cyrus")
    expect admin.send(Server.people.list())
      == before.map(it => if it.id == cy_id { Person { ..it, name: "Cyrus" } } else { it })
  })
}

test "the server refuses anyone who doesn't outrank them, and a name that isn't valid" {
  play(() => {
    (admin, (_, dee), (lee, lee_id), (_, liz)) = (
      signed_in("admin"),
      invited("dee", :admin),
      invited("lee", :librarian),
      invited("liz", :librarian),
    )
    (ann, (cy, cy_id)) = (confirmed("ann"), invited("cy"))
    to_cyrus = Server.people.rename(cy_id, Edit.of("cy", "Cyrus"))
    expect ann.send(to_cyrus) fails e and e.kind is :forbidden
    expect anonymous().send(to_cyrus) fails e and e.kind is :signed_out
    for (id, was) in [(dee, "dee"), (liz, "liz"), (lee_id, "lee")] {
      expect lee.send(Server.people.rename(id, Edit.of(was, "X"))) fails e and e.kind is :forbidden
    }

    expect lee.send(Server.people.rename("nobody", Edit.of("cy", "X"))) fails e
      and e.kind is :not_found
    for name in ["", " ", "x".repeat(101)] {
      body = "\{\"id\":\"{cy_id}\",\"change\":\{\"was\":\"cy\",\"now\":\"{name}\"}}"
      expect lee.post("/_calls/people/rename", body).contains("up to 100 characters")
    }

    _ = admin.send(Server.people.rename(dee, Edit.of("dee", "Ann")))
    _ = admin.send(Server.people.rename(lee_id, Edit.of("lee", "Ann")))
    _ = lee.send(to_cyrus)
    expect admin.send(Server.people.list()).map(it => it.name)
      == ["Admin", "Ann", "Ann", "liz", "ann", "Cyrus"]
    expect cy.send(Server.account.rename(Edit.of("Cyrus", "Cy"))) == "Cy"
  })
}

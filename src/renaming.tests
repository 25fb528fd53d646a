// A librarian or an admin mends someone else's name.
import calls { Edit }
import test_tabs { BrowserTab, css }
import server/scenarios { becomes_true, kill, start }
import ./books { Progress }
import ./fixtures { classic, entry, fresh_look, log_approved, opened, own_book, sea }
import ./main { play }
import ./manage
import ./people { confirmed, invited, Person }
import ./standings
import ./account

with scenarios

fn rename_by_form(office: BrowserTab, whom: Str, name: Str) {
  office.click("Rename {whom}@example.com")
  office.type("New name", name)
  office.click("Save name")
}

test "a librarian mends a disabled winner's name, and nothing else changes" with test_tabs {
  play(() => {
    ((_, id), (lee, _), ann, (bo, bo_id)) =
      (opened(), invited("lee", :librarian), confirmed("ann"), invited("bo"))
    log_approved(bo, ann, id, entry("Jaws", [sea]))
    log_approved(bo, ann, id, entry("Emma", [classic]))
    log_approved(ann, bo, id, entry("Omoo", [sea]))
    lee.send(Server.manage.close(id, fresh_look(lee, id)))
    _ = bo.send(Server.account.rename(Edit.of("bo", "Rude words")))
    tab = ann.open_tab("/challenges/{id}/standings")
    expect tab.is_visible("Rude words won with 2 of 4")

    office = lee.open_tab("/people")
    office.click("Disable bo@example.com")
    before = lee.send(Server.people.list())
    rename_by_form(office, "bo", "Bo")
    expect office.count(css("dialog[open]")) == 0 and not office.screen().contains("Rude words")
    expect becomes_true(15s, () => tab.is_visible("Bo won with 2 of 4"))

    if each(false, true) {
      kill()
      start([])
    }

    expect ann.send(Server.standings.list(id)).map(it => (it.name, it.place else 0, it.score))
      == [("Bo", 1, 2), ("ann", 2, 1)]
    expect own_book(ann, id, "Omoo").progress == Progress.approved("Bo")
    expect lee.send(Server.people.list())
      == before.map(it => if it.id == bo_id { Person { ..it, name: "Bo" } } else { it })
    expect before.any(it => it.id == bo_id and it.is_disabled)
  })
}

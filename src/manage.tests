import test_tabs { css }
import server/scenarios
import ./account { joined, signed_in }
import ./fixtures { spring }
import ./main { play }

test "a librarian drafts a challenge, which members can't see" with scenarios, test_tabs {
  play(() => {
    tab = signed_in("admin").open_tab("/")
    tab.click("New challenge")
    tab.type("Name", "Spring Reading")
    tab.type("First day", "2027-02-01")
    tab.type("Last day", "2027-01-31")
    tab.click("Create draft")
    expect tab.is_visible("The last day can't come before the first.")

    tab.type("Last day", "2027-04-30")
    tab.click("Create draft")
    tab.visit("/")
    expect tab.texts(css(".challenges h3")) == ["Spring Reading"]
    expect tab.is_visible("Feb 1, 2027 to Apr 30, 2027")
    expect joined("ann").open_tab("/").is_visible("No challenges yet")
  })
}

test "a member can't create a challenge" with scenarios, test_tabs {
  play(() => {
    ann = joined("ann")
    expect not ann.open_tab("/").is_visible("New challenge")
    expect ann.send(Server.manage.create(spring())) fails e and e.kind is :forbidden
  })
}

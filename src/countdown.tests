// How far along a challenge is, in a tab that nobody touches.
import test_tabs { BrowserTab, css, open_blank_tab }
import time
import server/scenarios { checkpoint, TestClient, wait }
import ./account { joined, sign_in_by_form }
import ./fixtures { day, fresh_look, opened }
import ./main { play }
import ./manage
import ./prompts { Wording }
import ./saved/challenge { Details }

with scenarios

fn progress(tab: BrowserTab) -> Text { tab.texts(css(".dates .badge")).join(", ") }

// The clock jumps over all but the last two minutes.
fn wait_until(moment: Str, later: Duration = 0s) {
  end = (time.parse(moment) else panic("not a time")) + later
  for early in [2m, 0s] {
    left = Duration.from_ms(end.ms() - checkpoint().at) - early
    if left > 0s { wait(left, jumps: 4) }
  }
}

// Returns the id of an open challenge that runs from March 2 to March 3.
fn opened_sprint(librarian: TestClient) -> Text {
  details = Details { title: "Sprint", first_day: day("2027-03-02"), last_day: day("2027-03-03") }
  id = librarian.send(Server.manage.create(details))
  librarian.send(Server.prompts.add(id, Wording { text: "Short" }))
  librarian.send(Server.manage.open(id, fresh_look(librarian, id)))
  id
}

test "the days count down on a card and in the list of challenges" with test_tabs {
  set_time_limit(2m)
  play(() => {
    ((librarian, id), ann) = (opened(), joined("ann"))
    _ = opened_sprint(librarian)
    (card, list) = (ann.open_tab("/challenges/{id}"), ann.open_tab("/"))
    expect progress(card) == "60 days left" and progress(list) == "Starts in 1 day, 60 days left"

    wait_until("2027-03-02T00:01:00Z")
    expect progress(list) == "1 day left, 59 days left"
    wait_until("2027-03-03T00:01:00Z")
    expect progress(list) == "Ends today, 58 days left"
    wait_until("2027-03-04T00:01:00Z")
    expect progress(list) == "Last call to log and approve, 57 days left"
    expect progress(card) == "57 days left"
    card.click("Standings")
    expect progress(card) == "57 days left"
  })
}

test "every screen turns over at the reader's own midnight, even in a hidden tab" with test_tabs {
  set_time_limit(5m)
  (zone, midnight, days_left) = each(
    ("Pacific/Kiritimati", "2027-03-01T10:00:00Z", 60),
    ("Asia/Kathmandu", "2027-03-01T18:15:00Z", 60),
    ("America/Los_Angeles", "2027-03-02T08:00:00Z", 60),
    ("Pacific/Honolulu", "2027-03-01T10:00:00Z", 61),
  )
  screen = each("list", "", "/books", "/log", "/approve", "/standings", "/manage")
  play(() => {
    (_, id) = opened()
    tab = open_blank_tab()
    tab.set_time_zone(zone)
    tab.visit(if screen == "list" { "/" } else { "/challenges/{id}{screen}" })
    sign_in_by_form(tab, "admin", "a-password")
    if screen == "/books" { tab.hide() }
    wait_until(midnight, later: -1s)
    expect progress(tab) == "{days_left} days left"
    wait_until(midnight, later: 1m)
    expect progress(tab) == "{days_left - 1} days left"
  })
}

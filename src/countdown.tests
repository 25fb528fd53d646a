// How far along a challenge is, in a tab that nobody touches.
import test_tabs { BrowserTab, css, open_blank_tab }
import time
import server/scenarios { checkpoint, TestClient, wait }
import ./fixtures { day, fresh_look, joined, opened, sign_in_by_form }
import ./main { play }
import ./manage
import ./prompts { Wording }
import ./saved/challenge { Details }

with scenarios

fn progress(tab: BrowserTab) -> Text { tab.texts(css(".dates .badge")).join(", ") }

fn wait_until(moment: Moment) {
  wait(Duration.from_ms(moment.ms() - checkpoint().at), jumps: 4)
}

// Waits until a second before `midnight`. The tab is hidden until the last
// minute, or else Chromium would ask for other people's changes thousands of times on the way.
fn skip_to(midnight: Str, tab: BrowserTab) {
  moment = time.parse(midnight) else panic("not a time")
  tab.hide()
  wait_until(moment - 1m)
  tab.show()
  wait_until(moment - 1s)
}

// This challenge runs from March 2 to March 3.
fn open_sprint(librarian: TestClient) {
  details = Details { title: "Sprint", first_day: day("2027-03-02"), last_day: day("2027-03-03") }
  id = librarian.send(Server.manage.create(details))
  librarian.send(Server.prompts.add(id, Wording { text: "Short" }))
  librarian.send(Server.manage.open(id, fresh_look(librarian, id)))
}

test "the days count down on a card" with test_tabs {
  set_time_limit(5m)
  play(() => {
    ((_, id), ann) = (opened(), joined("ann"))
    tab = ann.open_tab("/challenges/{id}")
    expect progress(tab) == "60 days left"
    skip_to("2027-03-04T00:00:00Z", tab)
    wait(1m)
    expect progress(tab) == "57 days left"
    tab.click("Standings")
    expect progress(tab) == "57 days left"
  })
}

test "the days count down in the list, through a challenge's start and its end" with test_tabs {
  set_time_limit(10m)
  play(() => {
    ((librarian, _), ann) = (opened(), joined("ann"))
    open_sprint(librarian)
    tab = ann.open_tab("/")
    expect progress(tab) == "Starts in 1 day, 60 days left"
    for (midnight, shown) in [
      ("2027-03-02T00:00:00Z", "1 day left, 59 days left"),
      ("2027-03-03T00:00:00Z", "Ends today, 58 days left"),
      ("2027-03-04T00:00:00Z", "Last call to log and approve, 57 days left"),
    ] {
      skip_to(midnight, tab)
      wait(1m)
      expect progress(tab) == shown
    }
  })
}

test "every screen turns over at the reader's own midnight, even in a hidden tab" with test_tabs {
  set_time_limit(5m)
  (zone, midnight, days_left) = each(
    ("Pacific/Kiritimati", "2027-03-01T10:00:00Z", 60),
    ("Pacific/Chatham", "2027-03-01T10:15:00Z", 60),
    ("Pacific/Marquesas", "2027-03-01T09:30:00Z", 61),
    ("Pacific/Honolulu", "2027-03-01T10:00:00Z", 61),
  )
  screen = each("list", "", "/books", "/log", "/approve", "/standings", "/manage")
  play(() => {
    (_, id) = opened()
    tab = open_blank_tab()
    tab.set_time_zone(zone)
    tab.visit(if screen == "list" { "/" } else { "/challenges/{id}{screen}" })
    sign_in_by_form(tab, "admin", "a-password")
    skip_to(midnight, tab)
    expect progress(tab) == "{days_left} days left"
    if screen == "/books" { tab.hide() }
    wait(1m)
    expect progress(tab) == "{days_left - 1} days left"
  })
}

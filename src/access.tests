import calls { Edit, Seen }
import server/access_test { Customer }
import server/scenarios { anonymous }
import server/two_worlds
import ./account { joined, signed_in }
import ./approvals
import ./books
import ./fixtures { classic, entry, next_review, opened, sea, spring }
import ./main { play }
import ./manage
import ./people { invited }
import ./prompts
import ./saved/challenge { Details }

// This fails if a user can see or change what's another's, or use what's only for staff. It finds
// each export by itself. If the app is meant to share
// something, list that here.
test "each route keeps users apart" with scenarios {
  set_time_limit(5m)
  access_test.run(play, set_up_users, [
    :shared("/_calls/account/join"),
    :shared("/_calls/reset/*"),
    :shared("/_calls/challenges/*"),
    :shared("/_calls/approvals/*"),
    :shared("/_calls/cards/*"),
    :shared("/_calls/standings/*"),
    // Anyone may take part in a challenge.
    :shared_input("POST /_calls/books/log", "challenge_id"),
  ])
}

// The test above lets a `:shared` route send anything. This one plays a scene twice, changing only
// a secret, and fails if any route then sends an outsider something different.
test "only librarians can tell what a member's email address is" with scenarios {
  set_time_limit(5m)
  two_worlds.run(play, worlds => {
    (admin, (bo, _)) = (signed_in("admin"), invited("bo"))
    _ = worlds.secretly_either(
      owner: admin,
      outsiders: [bo, anonymous()],
      () => admin.post_call(Server.people.invite("Ann", "ann@example.com", :member)),
      () => admin.post_call(Server.people.invite("Ann", "amy@example.com", :member)),
    )
  })
}

test "only its reader can tell why a book was sent back" with scenarios {
  set_time_limit(5m)
  two_worlds.run(play, worlds => {
    ((admin, id), ann, bo, cy) = (opened(), joined("ann"), joined("bo"), joined("cy"))
    _ = ann.send(Server.books.log(id, entry("Emma", [sea])))
    seen = Seen.of(next_review(bo, id))
    _ = worlds.secretly_either(
      owner: ann,
      outsiders: [admin, cy, anonymous()],
      () => bo.post_call(Server.approvals.send_back(seen, "No sea")),
      () => bo.post_call(Server.approvals.send_back(seen, "Unread")),
    )
  })
}

test "only librarians can tell what's in a draft" with scenarios {
  set_time_limit(5m)
  two_worlds.run(play, worlds => {
    (admin, ann) = (signed_in("admin"), joined("ann"))
    _ = worlds.secretly_either(
      owner: admin,
      outsiders: [ann, anonymous()],
      () => admin.post_call(Server.manage.create(Details { ..spring(), title: "Summer" })),
      () => admin.post_call(Server.manage.create(Details { ..spring(), title: "Winter" })),
    )
  })
}

// List what a lower role may use after `except`, so that a route that's added later is refused too.
const only_for_admins = """
  /_calls/people/* except /_calls/people/list /_calls/people/invite /_calls/people/withdraw
  /_calls/people/set_disabled
  """

// This is called for each of two users, on one server. If the test can't make an export work, it
// prints a line to add here, and a release waits for that.
fn set_up_users(name: Str) -> Customer {
  (user, signed_out, admin) = (joined(name), joined("old-{name}"), signed_in("admin"))
  expect signed_out.post("/_calls/sign_out", "").status() == 204
  ((clerk, _), (leaver, leaver_id)) =
    (invited("clerk-{name}", :librarian), invited("left-{name}", :librarian))
  (_, challenge_id) = opened()
  admin.send(Server.prompts.move(challenge_id, classic, sea))
  book = entry("The {name}", [sea])
  book_id = user.send(Server.books.log(challenge_id, book))
  _ = user.send(Server.books.update(book_id, Edit.of(book, book)))
  Customer {
    people: [user],
    staff: [copy admin, copy clerk],  // They may see every user's data.
    staff_only: ["/_calls/people/*", "/_calls/manage/*", "/_calls/prompts/*"],
    refused: [(signed_out, "/_calls/account/my_name"), (clerk, only_for_admins)],
    leavers: [(leaver, admin.new_call(Server.people.set_disabled(leaver_id, true)))],
  }
}

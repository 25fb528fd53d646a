import calls { Edit, Seen }
import json
import server/access_test { Customer }
import server/scenarios { Reply, TestClient, anonymous, checkpoint }
import server/two_worlds
import ./account
import ./approvals { Review }
import ./books { ApprovedVersion, Entry, OwnBook, Progress, Struck }
import ./fixtures {
  approve_all, classic, confirmed, drafted, edit_book, entry, feedback_on, fresh_look, id_of,
  invited, joined, log_approved, log_sent_back, mailed_code, next_review, opened, own_book, sea,
  seen_as, send_back_next, short, signed_in, spring,
}
import ./holders
import ./main { play }
import ./manage { Managed }
import ./people
import ./prompts { Wording }
import ./reset
import ./saved/book { Reading }
import ./saved/challenge { Details, Prompt }
import ./cards

// This fails if a user can see or change what's another's, or use what's only for staff. It finds
// each export by itself. If the app is meant to share
// something, list that here.
test "each route keeps users apart" with scenarios {
  set_time_limit(5m)
  access_test.run(play, set_up_users, [
    :shared("/_calls/account/join"),
    :shared("/_calls/reset/*"),
    :shared("/_calls/challenges/*"),
    :shared("/_calls/approvals/*"),
    :shared("/_calls/cards/*"),
    :shared("/_calls/standings/*"),
    // Anyone may take part in a challenge.
    :shared_input("POST /_calls/books/log", "challenge_id"),
  ])
}

// The test above lets a `:shared` route send anything. This one plays a scene twice, changing only
// a secret, and fails if any route then sends an outsider something different.
test "only librarians can tell what a member's email address is" with scenarios {
  set_time_limit(5m)
  two_worlds.run(play, worlds => {
    ((admin, id), (bo, _)) = (opened(), invited("bo"))
    outsiders = [bo, anonymous()]
    _ = worlds.secretly_either(
      owner: admin,
      outsiders: outsiders,
      () => admin.post_call(Server.people.invite("Ann", "ann@example.com", :member)),
      () => admin.post_call(Server.people.invite("Ann", "amy@example.com", :member)),
    )
    pry(outsiders, id)
    for outsider in outsiders {
      _ = outsider.post_call(Server.reset.send_link("ann@example.com"))
      _ = outsider.post_call(Server.account.sign_in("ann@example.com", "a-wrong-guess"))
      _ = outsider.post_call(Server.account.join("Eve", "ann@example.com", "a-password", none))
    }
  })
}

test "only its reader can tell why a book was sent back" with scenarios {
  set_time_limit(5m)
  two_worlds.run(play, worlds => {
    ((admin, id), ann, bo, cy) = (opened(), joined("ann"), confirmed("bo"), confirmed("cy"))
    emma = entry("Emma", [sea])
    book_id = ann.send(Server.books.log(id, emma))
    seen = Seen.of(next_review(bo, id))
    outsiders = [admin, cy, anonymous()]
    _ = worlds.secretly_either(
      owner: ann,
      outsiders: outsiders,
      () => bo.post_call(Server.approvals.send_back(seen, "No sea")),
      () => bo.post_call(Server.approvals.send_back(seen, "Unread")),
    )
    pry(outsiders, id)

    // This guess is right in one world only. Those who can also edit and approve other books.
    (guess, change) = (seen_as(:sent_back("bo", "No sea")), Edit.of(emma, emma))
    for outsider in outsiders {
      _ = outsider.post_call(Server.books.update(book_id, guess, change))
      whole = OwnBook { id: book_id, entry: emma, progress: guess.value.progress }
      _ = outsider.post_call(Server.books.withdraw_change(Seen.of(whole)))
      own_id = outsider.send(Server.books.log(id, emma)) catch _ { continue }
      _ = outsider.post_call(Server.books.update(own_id, seen_as(:waiting), change))
      approve_all(outsider, id)
    }
  })
}

test "only its reader can tell why ticks were struck" with scenarios {
  set_time_limit(5m)
  two_worlds.run(play, worlds => {
    ((admin, id), ann, bo, cy) = (opened(), joined("ann"), confirmed("bo"), confirmed("cy"))
    book_id = ann.send(Server.books.log(id, entry("Emma", [sea, classic])))
    seen = Seen.of(next_review(bo, id))
    outsiders = [admin, cy, anonymous()]
    _ = worlds.secretly_either(
      owner: ann,
      outsiders: outsiders,
      () => bo.post_call(Server.approvals.approve(seen, [sea], "No sea")),
      () => bo.post_call(Server.approvals.approve(seen, [sea], "Inland")),
    )
    pry(outsiders, id)
    pry_at_book(outsiders, ann.send(Server.cards.get(id)).books[0].review, OwnBook {
      id: book_id,
      entry: entry("Emma", [classic]),
      progress: :approved("bo"),
      struck: Struck { member: "bo", prompts: ["Set at sea"], reason: "No sea" },
    })
  })
}

test "only its reader can tell what a change that was sent back is, or why it was" with scenarios {
  set_time_limit(5m)
  two_worlds.run(play, worlds => {
    ((admin, id), ann, bo, cy) = (opened(), joined("ann"), confirmed("bo"), confirmed("cy"))
    book_id = log_approved(ann, bo, id, entry("Emma", [sea]))
    outsiders = [admin, cy, anonymous()]
    _ = worlds.secretly_either(
      owner: ann,
      outsiders: outsiders,
      () => retitle_sent_back(ann, bo, id, "Omoo"),
      () => retitle_sent_back(ann, bo, id, "Jaws"),
    )
    pry(outsiders, id)
    on_card = copy ann.send(Server.cards.get(id)).books[0].review
    guess = Review {
      ..on_card,
      reading: Reading { ..on_card.reading, title: "Omoo", ticks: [sea, classic] },
      prompts: on_card.prompts + [Prompt { id: classic, text: "A classic" }],
      is_approved: false,
      replaces: on_card.reading,
    }

    for outsider in outsiders {
      _ = outsider.post_call(Server.approvals.approve(Seen.of(guess)))
      _ = outsider.post_call(Server.approvals.send_back(Seen.of(guess), "No"))
    }

    pry_at_book(outsiders, on_card, OwnBook {
      id: book_id,
      entry: entry("Omoo", [sea, classic]),
      progress: :sent_back("bo", "It isn't Omoo"),
      replaces: ApprovedVersion { reading: on_card.reading, approver: "bo" },
    })
  })
}

fn retitle_sent_back(
  reader: TestClient,
  member: TestClient,
  challenge_id: Text,
  title: Str,
) -> Reply {
  edit_book(reader, challenge_id, "Emma", entry(title, [sea, classic]))
  send_back_next(member, challenge_id, "It isn't {title}")
}

// `guess` is what the reader sees of an approved book, in one world only.
fn pry_at_book(outsiders: [TestClient], on_card: Review, guess: OwnBook) {
  for outsider in outsiders {
    _ = outsider.post_call(
      Server.books.update(guess.id, feedback_on(guess), Edit.of(guess.entry, guess.entry))
    )
    _ = outsider.post_call(Server.books.withdraw_change(Seen.of(guess)))
    _ = outsider.post_call(Server.books.remove(Seen.of(guess)))
  }

  for outsider in reverse outsiders {
    _ = outsider.post_call(Server.approvals.send_back(Seen.of(on_card), "No"))
  }
}

test "only its reader can tell what a book that was sent back is" with scenarios {
  set_time_limit(5m)
  two_worlds.run(play, worlds => {
    ((admin, id), ann, bo, cy) = (opened(), joined("ann"), confirmed("bo"), confirmed("cy"))
    (emma, outsiders) = (entry("Emma", [sea]), [admin, cy, anonymous()])
    omoo = Entry { ..emma, title: "Omoo", author: "H. Melville", note: "Damp" }
    logged = worlds.secretly_either(
      owner: ann,
      outsiders: outsiders,
      () => log_sent_back(ann, bo, id, emma, "No sea"),
      () => log_sent_back(ann, bo, id, omoo, "No sea"),
    )
    pry(outsiders, id)

    // Each of these guesses is right in one world only.
    book_id = json.decode<Text>(logged.body)
    reading = Reading {
      title: emma.title,
      author: emma.author,
      finished_on: emma.finished_on,
      ticks: [sea],
    }

    ticked: List<Prompt> = [Prompt { id: sea, text: "Set at sea", hint: "Or a lake" }]
    guess = Seen.of(Review { id: book_id, reading, prompts: ticked, note: "", is_approved: false })
    for outsider in outsiders {
      _ = outsider.post_call(Server.approvals.approve(guess))
      _ = outsider.post_call(Server.approvals.send_back(guess, "No"))
      _ = outsider.post_call(Server.books.update(book_id, seen_as(:waiting), Edit.of(emma, emma)))
      _ = outsider.post_call(Server.books.log(id, emma))
    }
  })
}

test "only librarians can tell what's in a draft" with scenarios {
  set_time_limit(5m)
  two_worlds.run(play, worlds => {
    (admin, ann) = (signed_in("admin"), joined("ann"))
    outsiders = [ann, anonymous()]
    created = worlds.secretly_either(
      owner: admin,
      outsiders: outsiders,
      () => admin.post_call(Server.manage.create(Details { ..spring(), title: "Summer" })),
      () => admin.post_call(Server.manage.create(Details { ..spring(), title: "Winter" })),
    )
    pry(outsiders, json.decode<Text>(created.body))
  })
}

test "only librarians can tell what a draft's prompts are" with scenarios {
  set_time_limit(5m)
  two_worlds.run(play, worlds => {
    (admin, ann) = (signed_in("admin"), joined("ann"))
    (id, outsiders) = (drafted(admin), [ann, anonymous()])
    _ = worlds.secretly(
      owner: admin,
      outsiders: outsiders,
      () => admin.post_call(Server.prompts.remove(id, Seen.of(Prompt {
        id: sea,
        text: "Set at sea",
      }))),
    )
    pry(outsiders, id)
    for outsider in outsiders {
      _ = outsider.post_call(Server.books.log(id, entry("Emma", [sea])))
    }
  })
}

// Sends the calls that two_worlds can't make up, since several of their arguments have to agree.
fn pry(outsiders: [TestClient], challenge_id: Text) {
  (was, now) = (Wording { text: "Set at sea" }, Wording { text: "Set at sea", hint: "Or a lake" })
  for number, outsider in outsiders {
    for prompt_id in [sea, classic] {
      _ = outsider.post_call(Server.holders.list(challenge_id, prompt_id))
    }

    _ = outsider.post_call(Server.prompts.update(challenge_id, sea, Edit.of(was, now)))
    _ = outsider.post_call(Server.prompts.update(challenge_id, sea, Edit.of(now, Wording {
      text: "In space",
    })))

    _ = outsider.post_call(Server.prompts.move(challenge_id, classic, sea))
    for prompt in [
      Prompt { id: sea, text: now.text, hint: now.hint },
      Prompt { id: short, text: "Short" },
    ] {
      _ = outsider.post_call(Server.prompts.remove(challenge_id, Seen.of(prompt)))
    }

    _ = outsider.post_call(Server.manage.close(challenge_id, look_or_guess(outsider, challenge_id)))
    _ = outsider.post_call(Server.manage.open(challenge_id, look_or_guess(outsider, challenge_id)))

    if outsider.post_call(Server.people.invite("Di", "di@example.com", :member)).status() == 200 {
      di = id_of(outsider, "di")
      _ = outsider.send(Server.people.rename(di, Edit.of("Di", "Diana")))
      outsider.send(Server.people.withdraw(di))
    }

    // They try a wrong code, and then one for a second account of their own.
    name = "spare-{number}"
    _ = joined(name)
    since = checkpoint()
    outsider.send(Server.reset.send_link("{name}@example.com"))
    expect outsider.send(Server.reset.set_password("a-guess", "another-password")) fails _
    outsider.send(Server.reset.set_password(mailed_code(name, since), "another-password"))
  }
}

fn look_or_guess(outsider: TestClient, challenge_id: Text) -> Seen<Managed> {
  fresh_look(outsider, challenge_id) catch _ {
    Seen.of(Managed {
      details: spring(),
      stage: :draft,
      prompts: [],
      waiting_count: 0,
      may_delete: true,
    })
  }
}

// List what a lower role may use after `except`, so that a route that's added later is refused too.
const only_for_admins = """
  /_calls/people/* except /_calls/people/list /_calls/people/invite /_calls/people/withdraw
  /_calls/people/set_disabled /_calls/people/set_confirmed /_calls/people/rename
  """

// This is called for each of two users, on one server. If the test can't make an export work, it
// prints a line to add here, and a release waits for that.
fn set_up_users(name: Str) -> Customer {
  (user, signed_out, admin) = (joined(name), joined("old-{name}"), signed_in("admin"))
  expect signed_out.post("/_calls/sign_out", "").status() == 204
  ((clerk, _), (leaver, leaver_id)) =
    (invited("clerk-{name}", :librarian), invited("left-{name}", :librarian))
  (_, challenge_id) = opened()
  admin.send(Server.prompts.move(challenge_id, classic, sea))
  book = entry("The {name}", [sea])
  changed = entry("A {name}", [short])
  log_approved(user, admin, challenge_id, Entry { ..changed, ticks: [sea] })
  edit_book(user, challenge_id, changed.title, changed)
  user.send(Server.books.withdraw_change(Seen.of(own_book(user, challenge_id, changed.title))))
  edit_book(user, challenge_id, changed.title, changed)
  book_id = user.send(Server.books.log(challenge_id, book))
  _ = user.send(Server.books.update(book_id, seen_as(:waiting), Edit.of(book, book)))
  Customer {
    people: [user],
    staff: [copy admin, copy clerk],  // They may see every user's data.
    staff_only: ["/_calls/people/*", "/_calls/manage/*", "/_calls/prompts/*", "/_calls/holders/*"],
    refused: [(signed_out, "/_calls/account/my_name"), (clerk, only_for_admins)],
    leavers: [(leaver, admin.new_call(Server.people.set_disabled(leaver_id, true)))],
  }
}

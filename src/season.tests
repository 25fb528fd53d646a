// Sends steps to the real server and to the plain model together, and reads what people then see.
// random_seasons.tests and races.tests play through this.
import calls { Edit, Seen }
import json
import server/scenarios { Call, Reply, TestClient }
import ./account
import ./approvals
import ./books
import ./cards { Card }
import ./challenges
import ./fixtures { confirmed, drafted, feedback_on, fresh_look, prompts_of, signed_in }
import ./holders
import ./manage
import ./people
import ./plain_contest {
  Account, Contest, Library, Marks, OwnScreens, People, Person, reason, Row, Screens, Step,
}
import ./prompts { Wording }
import ./standings

// Some open challenges on the server, and the model of them. There's a client and a user id for
// each Person.
pub data Season {
  challenge_ids: List<Text>,
  clients: List<TestClient>,
  user_ids: List<Text>,
  model: Library,
}

pub fn Season.new(challenge_count: Size) -> Season {
  clients: List<TestClient> = [signed_in("admin"), confirmed("ann"), confirmed("bo")]
  admin = clients[Int(Person.admin)]
  var challenge_ids = List<Text>(), contests = List<Contest>()
  for _ in 0..challenge_count {
    id = drafted(admin)
    admin.send(Server.manage.open(id, fresh_look(admin, id)))
    prompts = prompts_of(admin, id)
    challenge_ids.push(id)
    contests.push(Contest { prompts, prompts_added: prompts.size })
  }

  accounts = Person.all.map(who => Account {
    name: who.starts_as,
    is_confirmed: who != :admin,
    is_librarian: who is :admin,
  })

  user_ids = admin.send(Server.people.list()).map(person => person.id)
  model = Library { people: People { accounts }, contests }
  Season { challenge_ids, clients, user_ids, model }
}

// ## Sending a step

pub fn Season.call_for(self, step: Step) -> Call {
  (client, id) = (@clients[Int(step.who)], @challenge_ids[step.contest])
  match step.action {
    :log(typed) => client.new_call(Server.books.log(id, typed))
    :update(seen, typed) =>
      client.new_call(Server.books.update(seen.id, feedback_on(seen), Edit.of(seen.entry, typed)))
    :withdraw(seen) => client.new_call(Server.books.withdraw_change(Seen.of(seen)))
    :remove(seen) => client.new_call(Server.books.remove(Seen.of(seen)))
    :approve(seen, struck) =>
      client.new_call(Server.approvals.approve(Seen.of(seen), struck, reason))
    :send_back(seen) => client.new_call(Server.approvals.send_back(Seen.of(seen), reason))
    :add_prompt(typed) => client.new_call(Server.prompts.add(id, typed))
    :update_prompt(seen, typed) => {
      change = Edit.of(Wording { text: seen.text, hint: seen.hint }, typed)
      client.new_call(Server.prompts.update(id, seen.id, change))
    }
    :move_prompt(moved, before) => client.new_call(Server.prompts.move(id, moved, before))
    :remove_prompt(seen) => client.new_call(Server.prompts.remove(id, Seen.of(seen)))
    :close(seen) => client.new_call(Server.manage.close(id, Seen.of(seen)))
    :reopen(seen) => client.new_call(Server.manage.open(id, Seen.of(seen)))
    :clear_junk => client.new_call(Server.manage.clear_junk(id))
    :set_bo_disabled(to) =>
      client.new_call(Server.people.set_disabled(@user_ids[Int(Person.bo)], to))
    :set_confirmed(whom, to) =>
      client.new_call(Server.people.set_confirmed(@user_ids[Int(whom)], to))
    :set_librarian(whom, to) => client.new_call(
      Server.people.set_role(@user_ids[Int(whom)], if to { :librarian } else { :member })
    )
    :rename(whom, seen, typed) if whom == step.who =>
      client.new_call(Server.account.rename(Edit.of(seen, typed)))
    :rename(whom, seen, typed) =>
      client.new_call(Server.people.rename(@user_ids[Int(whom)], Edit.of(seen, typed)))
  }
}

// A refusal has to be the route's own, and not the 500 of a broken rule.
pub fn is_right_reply(model: Library, step: Step, reply: Reply) -> Bool {
  if model.after(step, new_id(reply)) is not none { return reply.status() == 200 }
  if model.people.is_signed_in(step.who) {
    reply.status() is 400 | 403 | 404
  } else {
    reply.status() == 401
  }
}

// The id of the book that was logged, if one was.
pub fn new_id(reply: Reply) -> Text { json.try_decode<Text>(reply.body) else "" }

// Returns whether the step was accepted.
pub fn Season.send(edit self, step: Step) -> ignorable Bool {
  reply = @call_for(step).send()
  expect is_right_reply(@model, step, reply)
  @model = @model.after(step, new_id(reply)) else return false
  @welcome_back()
  true
}

pub fn Season.welcome_back(edit self) {
  bo = Int(Person.bo)
  if @model.people.accounts[bo].presence != :signed_out { return }
  @clients[bo] = signed_in("bo")
  @model.people.accounts[bo].presence = :signed_in
}

// ## Reading the screens

pub fn Season.screens(self, contest: Size) -> Screens {
  (member, id) = (@clients[Int(Person.ann)], @challenge_ids[contest])
  overview = member.send(Server.challenges.overview(id))
  rows = member.send(Server.standings.list(id))
  own = Person.all.map(who => {
    card = member.send(Server.cards.get(id, @user_ids[Int(who)]))
    check_squares(card)
    expect card.squares.map(square => square.prompt) == overview.prompts

    // The first screen and the standings each draw the card again.
    filled: List<Bool> = card.squares.map(square => square.book is not none)
    if rows.first_where(it => it.name.starts_with(who.starts_as)) is some(row) {
      expect row.squares == filled and row.is_me == (who is :ann)
      expect row.reader_id == @user_ids[Int(who)]
    }

    client = @clients[Int(who)]
    public = OwnScreens {
      is_signed_in: client.post_call(Server.account.my_name()).status() == 200,
      books: [],
      to_approve: [],
      approved: card.books.map(book => book.review),
      score: card.score,
      spares: card.spares,
    }

    if not public.is_signed_in { return public }
    expect client.send(Server.cards.get(id)).squares == card.squares
    expect client.send(Server.challenges.list()).first_where(it => it.id == id)?.squares == filled
    OwnScreens {
      ..public,
      books: client.send(Server.books.mine(id)),
      to_approve: client.send(Server.approvals.queue(id, none)).requests,
    }
  })

  expect overview.to_approve == own[Int(Person.ann)].to_approve.size
  admin = @clients[Int(Person.admin)]
  counts = admin.send(Server.holders.counts(id))
  Screens {
    is_open: overview.stage is :open,
    prompts: overview.prompts,
    standings: rows.map(it => Row {
      place: it.place,
      name: it.name,
      score: it.score,
      spares: it.spares,
    }),
    own,
    people: admin.send(Server.people.list()).map(it => Marks {
      name: it.name,
      is_confirmed: it.is_confirmed,
      is_librarian: it.role != :member,
      is_disabled: it.is_disabled,
    }),
    holders: counts.map(it => (it, admin.send(Server.holders.list(id, it.prompt_id)))),
  }
}

// Returns what the server shows of a challenge, which has to be what the model does.
pub fn Season.checked_screens(self, contest: Size) -> ignorable Screens {
  screens = @screens(contest)
  expect screens == @model.contests[contest].screens(@model.people)
  screens
}

// The model says which books are on the card, but not where, since there may be several ways.
fn check_squares(card: Card) {
  placed = card.squares.filter_map(square => square.book)
  expect placed.size == card.score
  expect (placed + card.spares).sorted() == List.filled_by(card.books.size, number => number)
  for square in card.squares {
    number = square.book else continue
    expect card.books[number].review.reading.ticks.has(square.prompt.id)
  }
}

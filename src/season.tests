// Plays whole seasons at random through the real server, with three people in two challenges. Each
// reply, and all that they then see, is compared with a plain model.
import calls { Edit, Seen }
import json
import random { Rng }
import server/scenarios { Call, Reply, TestClient }
import ./account
import ./approvals { Review }
import ./books { Entry, Remark }
import ./cards { Card }
import ./challenges
import ./fixtures {
  confirmed, drafted, entry, feedback_on, fresh_look, pick, prompts_of, signed_in,
}
import ./holders { Position }
import ./main { play }
import ./manage
import ./people
import ./plain_contest {
  Account, Action, Contest, Library, Logged, Marks, OwnScreens, People, Person, reason, Row,
  Screens, shows_the_reasons, Step,
}
import ./prompts { Wording }
import ./standings

// Some open challenges on the server, and the model of them. There's a client and a user id for
// each Person.
pub data Season {
  challenge_ids: List<Text>,
  clients: List<TestClient>,
  user_ids: List<Text>,
  model: Library,
}

pub fn Season.new(challenge_count: Size) -> Season {
  clients: List<TestClient> = [signed_in("admin"), confirmed("ann"), confirmed("bo")]
  admin = clients[Int(Person.admin)]
  var challenge_ids = List<Text>(), contests = List<Contest>()
  for _ in 0..challenge_count {
    id = drafted(admin)
    admin.send(Server.manage.open(id, fresh_look(admin, id)))
    prompts = prompts_of(admin, id)
    challenge_ids.push(id)
    contests.push(Contest { prompts, prompts_added: prompts.size })
  }

  accounts = Person.all.map(who => Account {
    name: who.starts_as,
    is_confirmed: who != :admin,
    is_librarian: who is :admin,
  })

  user_ids = admin.send(Server.people.list()).map(person => person.id)
  model = Library { people: People { accounts }, contests }
  Season { challenge_ids, clients, user_ids, model }
}

// ## Sending a step

pub fn Season.call_for(self, step: Step) -> Call {
  (client, id) = (@clients[Int(step.who)], @challenge_ids[step.contest])
  match step.action {
    :log(typed) => client.new_call(Server.books.log(id, typed))
    :update(seen, typed) =>
      client.new_call(Server.books.update(seen.id, feedback_on(seen), Edit.of(seen.entry, typed)))
    :withdraw(seen) => client.new_call(Server.books.withdraw_change(Seen.of(seen)))
    :remove(seen) => client.new_call(Server.books.remove(Seen.of(seen)))
    :approve(seen, struck) =>
      client.new_call(Server.approvals.approve(Seen.of(seen), struck, reason))
    :send_back(seen) => client.new_call(Server.approvals.send_back(Seen.of(seen), reason))
    :add_prompt(typed) => client.new_call(Server.prompts.add(id, typed))
    :update_prompt(seen, typed) => {
      change = Edit.of(Wording { text: seen.text, hint: seen.hint }, typed)
      client.new_call(Server.prompts.update(id, seen.id, change))
    }
    :move_prompt(moved, before) => client.new_call(Server.prompts.move(id, moved, before))
    :remove_prompt(seen) => client.new_call(Server.prompts.remove(id, Seen.of(seen)))
    :close(seen) => client.new_call(Server.manage.close(id, Seen.of(seen)))
    :reopen(seen) => client.new_call(Server.manage.open(id, Seen.of(seen)))
    :clear_junk => client.new_call(Server.manage.clear_junk(id))
    :set_bo_disabled(to) =>
      client.new_call(Server.people.set_disabled(@user_ids[Int(Person.bo)], to))
    :set_confirmed(whom, to) =>
      client.new_call(Server.people.set_confirmed(@user_ids[Int(whom)], to))
    :set_librarian(whom, to) => client.new_call(
      Server.people.set_role(@user_ids[Int(whom)], if to { :librarian } else { :member })
    )
    :rename(whom, seen, typed) if whom == step.who =>
      client.new_call(Server.account.rename(Edit.of(seen, typed)))
    :rename(whom, seen, typed) =>
      client.new_call(Server.people.rename(@user_ids[Int(whom)], Edit.of(seen, typed)))
  }
}

// A refusal has to be the route's own, and not the 500 of a broken rule.
pub fn is_right_reply(model: Library, step: Step, reply: Reply) -> Bool {
  if model.after(step, new_id(reply)) is not none { return reply.status() == 200 }
  if model.people.is_signed_in(step.who) {
    reply.status() is 400 | 403 | 404
  } else {
    reply.status() == 401
  }
}

// The id of the book that was logged, if one was.
pub fn new_id(reply: Reply) -> Text { json.try_decode<Text>(reply.body) else "" }

// Returns whether the step was accepted.
pub fn Season.send(edit self, step: Step) -> ignorable Bool {
  reply = @call_for(step).send()
  expect is_right_reply(@model, step, reply)
  @model = @model.after(step, new_id(reply)) else return false
  @welcome_back()
  true
}

pub fn Season.welcome_back(edit self) {
  bo = Int(Person.bo)
  if @model.people.accounts[bo].presence != :signed_out { return }
  @clients[bo] = signed_in("bo")
  @model.people.accounts[bo].presence = :signed_in
}

// ## Reading the screens

pub fn Season.screens(self, contest: Size) -> Screens {
  (member, id) = (@clients[Int(Person.ann)], @challenge_ids[contest])
  overview = member.send(Server.challenges.overview(id))
  rows = member.send(Server.standings.list(id))
  own = Person.all.map(who => {
    card = member.send(Server.cards.get(id, @user_ids[Int(who)]))
    check_squares(card)
    expect card.squares.map(square => square.prompt) == overview.prompts

    // The first screen and the standings each draw the card again.
    filled: List<Bool> = card.squares.map(square => square.book is not none)
    if rows.first_where(it => it.name.starts_with(who.starts_as)) is some(row) {
      expect row.squares == filled and row.is_me == (who is :ann)
      expect row.reader_id == @user_ids[Int(who)]
    }

    client = @clients[Int(who)]
    public = OwnScreens {
      is_signed_in: client.post_call(Server.account.my_name()).status() == 200,
      books: [],
      to_approve: [],
      approved: card.books.map(book => book.review),
      score: card.score,
      spares: card.spares,
    }

    if not public.is_signed_in { return public }
    expect client.send(Server.cards.get(id)).squares == card.squares
    expect client.send(Server.challenges.list()).first_where(it => it.id == id)?.squares == filled
    OwnScreens {
      ..public,
      books: client.send(Server.books.mine(id)),
      to_approve: client.send(Server.approvals.queue(id, none)).requests,
    }
  })

  expect overview.to_approve == own[Int(Person.ann)].to_approve.size
  admin = @clients[Int(Person.admin)]
  counts = admin.send(Server.holders.counts(id))
  Screens {
    is_open: overview.stage is :open,
    prompts: overview.prompts,
    standings: rows.map(it => Row {
      place: it.place,
      name: it.name,
      score: it.score,
      spares: it.spares,
    }),
    own,
    people: admin.send(Server.people.list()).map(it => Marks {
      name: it.name,
      is_confirmed: it.is_confirmed,
      is_librarian: it.role != :member,
      is_disabled: it.is_disabled,
    }),
    holders: counts.map(it => (it, admin.send(Server.holders.list(id, it.prompt_id)))),
  }
}

// Returns what the server shows of a challenge, which has to be what the model does.
pub fn Season.checked_screens(self, contest: Size) -> ignorable Screens {
  screens = @screens(contest)
  expect screens == @model.contests[contest].screens(@model.people)
  screens
}

// The model says which books are on the card, but not where, since there may be several ways.
fn check_squares(card: Card) {
  placed = card.squares.filter_map(square => square.book)
  expect placed.size == card.score
  expect (placed + card.spares).sorted() == List.filled_by(card.books.size, number => number)
  for square in card.squares {
    number = square.book else continue
    expect card.books[number].review.reading.ticks.has(square.prompt.id)
  }
}

// ## Choosing a step

// There are few titles and wordings, so that some are repeated, and a queue fits on one page.
fn any_entry(edit dice: Rng, model: Contest) -> Entry {
  ticks: List<Int> = [pick(edit dice, model.prompts).id, pick(edit dice, model.prompts).id]
  number = dice.below(10)
  Entry { ..entry("Book {number}", ticks), author: ["Eliot", "ELIOT", "Woolf"][number % 3] }
}

fn any_wording(edit dice: Rng) -> Wording { Wording { text: "Prompt {dice.below(3)}" } }

// `history` has how things stand, and then how they stood before each of this contest's earlier
// steps. A step is sometimes chosen from one of those, as on a screen that was left open.
fn any_step_after(edit dice: Rng, history: [Library], contest: Size) -> Step {
  if history.get(1)?.contests[contest] is some(previous) {
    for book in previous.waiting() {
      seen = previous.review(book)
      if is_outdated(seen, history[0].contests[contest]) {
        return Step { who: anyone_but(edit dice, book.reader), action: :approve(seen, []), contest }
      }
    }
  }

  age = if dice.below(3) == 0 { dice.below(min(history.size, 12)) } else { 0 }
  Step { ..any_step(edit dice, history[age].contests[contest], history[age].people), contest }
}

fn anyone_but(edit dice: Rng, reader: Person) -> Person {
  pick(edit dice, Person.all.filter(who => who != reader))
}

// Bo is sometimes a librarian, and is otherwise refused.
fn any_manager(edit dice: Rng) -> Person { pick(edit dice, [Person.admin, :admin, :bo]) }

// Usually this is by the right person, and now and then by anyone.
pub fn any_step(edit dice: Rng, model: Contest, people: People) -> Step {
  step = if not model.is_open and dice.below(3) == 0 {
    Step { who: :admin, action: :reopen(model.managed()) }
  } else if has_junk(model, people) and dice.below(3) == 0 {
    Step { who: :admin, action: :clear_junk }
  } else if dice.below(5) == 0 {
    Step { who: any_manager(edit dice), action: any_managing(edit dice, model) }
  } else if dice.below(6) == 0 {
    Step { who: any_manager(edit dice), action: any_account_change(edit dice, people) }
  } else {
    any_step_with_books(edit dice, model, people)
  }

  if dice.below(8) == 0 { Step { ..step, who: pick(edit dice, Person.all) } } else { step }
}

fn has_junk(model: Contest, people: People) -> Bool {
  model.logged.any(
    it => not people.is_signed_in(it.reader) and it.latest().verdict is not :approved(_)
  )
}

fn any_managing(edit dice: Rng, model: Contest) -> Action {
  prompt = pick(edit dice, model.prompts)
  match dice.below(11) {
    0 => :add_prompt(any_wording(edit dice))
    1 => :update_prompt(prompt, any_wording(edit dice))
    2 => :update_prompt(prompt, Wording { text: prompt.text, hint: "Hint {dice.below(99)}" })
    3 => :move_prompt(prompt.id, pick(edit dice, model.prompts).id)
    4 => :move_prompt(prompt.id, none)
    5 => :remove_prompt(prompt)
    6..=8 => :clear_junk
    else => :close(model.managed())
  }
}

fn any_account_change(edit dice: Rng, people: People) -> Action {
  whom = pick(edit dice, Person.all)
  match dice.below(4) {
    0 => :set_confirmed(whom, dice.below(3) > 0)
    1 => :set_bo_disabled(dice.below(2) == 0)
    2 => :rename(whom, people.name_of(whom), "{whom.starts_as} {dice.below(99)}")
    else => :set_librarian(whom, dice.below(3) == 0)
  }
}

fn any_step_with_books(edit dice: Rng, model: Contest, people: People) -> Step {
  changed = model.logged.filter(it => it.change is not none)
  if not changed.is_empty() and dice.below(4) == 0 {
    book = pick(edit dice, changed)
    return any_step_with_change(edit dice, model, people, book)
  }

  roll = dice.below(20)
  books = match roll {
    0..=6 | 11 => model.waiting()
    12..=15 => model.logged.filter(it => it.latest().verdict is :approved(_))
    else => model.logged
  }

  if roll >= 16 or books.is_empty() {
    // Ann reads the most, so that her books get in each other's way.
    return Step {
      who: pick(edit dice, [Person.admin, :ann, :ann, :bo]),
      action: :log(any_entry(edit dice, model)),
    }
  }

  book = pick(edit dice, books)
  (reader, own) = (book.reader, book.shown(people))
  other = anyone_but(edit dice, reader)
  match roll {
    0..=3 => Step { who: other, action: :approve(model.review(book), []) }
    4 | 5 => {
      struck = pick(edit dice, own.entry.ticks + [model.prompts[0].id])
      Step { who: other, action: :approve(model.review(book), [struck]) }
    }
    6 | 7 => Step { who: other, action: :send_back(model.review(book)) }
    8 => Step { who: reader, action: :remove(own) }
    else => Step { who: reader, action: :update(own, any_edit(edit dice, model, own.entry)) }
  }
}

fn any_step_with_change(edit dice: Rng, model: Contest, people: People, book: Logged) -> Step {
  (reader, own, approved) = (book.reader, book.shown(people), book.without_change())
  other = anyone_but(edit dice, reader)
  added = own.entry.ticks.filter(id => not approved.entry().ticks.has(id))
  match dice.below(10) {
    0 | 1 => Step { who: other, action: :approve(model.review(book), added[..min(added.size, 1)]) }
    2..=4 => Step { who: other, action: :send_back(model.review(book)) }
    5 => Step { who: other, action: :send_back(model.review(approved)) }
    6 | 7 => Step { who: pick(edit dice, [reader, reader, other]), action: :withdraw(own) }
    8 => Step { who: pick(edit dice, [reader, other]), action: :remove(own) }
    else => Step { who: reader, action: :update(own, any_edit(edit dice, model, approved.entry())) }
  }
}

fn any_edit(edit dice: Rng, model: Contest, was: Entry) -> Entry {
  match dice.below(7) {
    0 => was
    1 => Entry { ..was, note: "Note {dice.below(99)}" }
    2 => Entry { ..was, title: any_entry(edit dice, model).title }
    3 => Entry { ..was, author: any_entry(edit dice, model).author }
    else => Entry { ..was, ticks: any_entry(edit dice, model).ticks }
  }
}

// ## The seasons

fn check_no_harm(before: Screens, after: Screens) {
  for i, was in before.own {
    now = after.own[i]
    expect now.score >= was.score and now.approved[..was.approved.size] == was.approved
    expect now.spares.filter(number => number < was.approved.size) == was.spares
  }
}

fn check_changes_are_safe(before: Screens, after: Screens, action: Action) {
  for i, was in before.own {
    now = after.own[i]
    if action is :update(_, _) | :withdraw(_)
        or (action is :send_back(seen) and not seen.is_approved) {
      expect (now.score, now.spares) == (was.score, was.spares)
      expect now.approved.map(it => it.reading) == was.approved.map(it => it.reading)
    }

    if action is :approve(seen, _)
        and seen.replaces?.ticks.all(id => seen.reading.ticks.has(id)) == true {
      expect now.score >= was.score
    }
  }
}

// Whatever the step, a book stays sent back, with its reason, unless its reader has seen that.
// A disabled reader has no screen, so theirs are compared with the model once they're back.
fn check_no_reason_is_lost(before: Screens, after: Screens, step: Step) {
  for i, was in before.own {
    if Person.all[i] is :bo and step.action == :set_bo_disabled(true) { continue }
    for book in was.books.filter(it => it.progress is :sent_back(_, _)) {
      if after.own[i].books.has(book) { continue }

      // A change's reason moves here if a librarian sends back the book itself.
      if book.progress is :sent_back(member, given)
          and book.replaces is not none
          and after.own[i].books.any(
            it => it.id == book.id and it.change_remark == Remark { member, reason: given }
          ) {
        continue
      }

      expect step.who == Person.all[i]
        and step.action is :update(seen, _) | :withdraw(seen) | :remove(seen)
        and shows_the_reasons(seen, book)
    }
  }
}

// Clearing junk or changing an account alters no score, and no place in a closed challenge.
fn check_results_stand(before: Screens, after: Screens) {
  expect after.own.map(it => it.score) == before.own.map(it => it.score)
  expect before.is_open or after.standings == before.standings
}

// Returns what came up, such as "approve accepted".
fn play_seasons(seed: Int, step_count: Int) -> ignorable Set<Text> {
  var season = Season(2), histories: List<List<Library>> = [[], []]
  var dice = random.new(seed), came_up = Set<Text>()
  for _ in 0..step_count {
    contest = if dice.below(4) == 0 { 1 } else { 0 }
    before = copy season.model
    histories[contest].insert(0, before)
    step = any_step_after(edit dice, histories[contest], contest)
    outcome = if season.send(step) { "accepted" } else { "refused" }
    screens = season.checked_screens(contest)

    // These checks look past a new name.
    earlier = before.contests[contest].screens(before.people.with_names_of(season.model.people))
    check_no_reason_is_lost(earlier, screens, step)
    check_changes_are_safe(earlier, screens, step.action)
    if step.action is :clear_junk or step.action.is_about_accounts() {
      check_results_stand(earlier, screens)
    }

    if step.action is :clear_junk and season.model != before { came_up.add("junk") }
    if step.action is :approve(seen, _) {
      if seen.replaces is none { check_no_harm(earlier, screens) }
      if is_outdated(seen, before.contests[contest]) { came_up.add("outdated review") }
    }

    is_of_change = step.action is :approve(seen, _) | :send_back(seen) and seen.replaces is not none
    came_up.add("{kind_of(step.action)}{if is_of_change { " change" } else { "" }} {outcome}")
    if screens.own.any(it => not it.spares.is_empty()) { came_up.add("spare") }
    for (_, found) in screens.holders {
      for line in found.lines { came_up.add("{line.position.name} line") }
      if found.left_out > 0 { came_up.add("left out") }
    }
  }

  for contest in 0..2 { season.checked_screens(contest) }
  came_up
}

// The book could be approved, except that it has been edited since this review.
fn is_outdated(seen: Review, model: Contest) -> Bool {
  model.is_open
    and model.waiting().any(it => it.id == seen.id and model.review(it).reading != seen.reading)
}

table kind_of(action: Action) -> Str {
  :log(_)              => "log"
  :update(_, _)        => "update"
  :remove(_)           => "remove"
  :withdraw(_)         => "withdraw"
  :approve(_, [])      => "approve"
  :approve(_, _)       => "strike"
  :send_back(_)        => "send back"
  :close(_)            => "close"
  :reopen(_)           => "reopen"
  :set_confirmed(_, _) => "confirm"
  :set_librarian(_, _) => "role"
  :set_bo_disabled(_)  => "disable"
  :rename(_, _, _)     => "rename"
  :clear_junk          => "clear"
  else                 => "prompts"
}

test "a season goes just as the plain model says" (seed: u32) with scenarios {
  set_time_limit(5m)
  play(() => { play_seasons(seed, 60) })
}

test "a long season goes as the plain model says, and each kind of step comes up" with scenarios {
  set_time_limit(5m)
  seed = each(0..4)
  play(() => {
    came_up = play_seasons(seed, 800)
    expect came_up.has("outdated review")
      and came_up.has("spare")
      and came_up.has("junk")
      and came_up.has("reopen accepted")
      and came_up.has("left out")
    for position in [Position.approved, :waiting, :change_waiting] {
      expect came_up.has("{position.name} line")
    }

    for kind in [
      "log", "update", "remove", "approve", "send back", "close", "prompts", "confirm", "role",
      "disable", "clear", "strike", "withdraw", "approve change", "strike change",
      "send back change", "rename",
    ] {
      expect came_up.has("{kind} accepted") and came_up.has("{kind} refused")
    }
  })
}

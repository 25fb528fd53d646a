// Plays whole seasons at random through the real server, with three people in two challenges. Each
// reply, and all that they then see, is compared with a plain model.
import random
import server/scenarios
import ./books { Remark }
import ./holders { Position }
import ./main { play }
import ./plain_contest { Action, Library, Person, Screens, shows_the_reasons, Step }
import ./random_steps { any_step_after, is_outdated }
import ./season { Season }

with scenarios

test "a season goes just as the plain model says" (seed: u32) {
  set_time_limit(5m)
  play(() => { play_season(seed, 60) })
}

test "a long season goes as the plain model says, and each kind of step comes up" {
  set_time_limit(5m)
  seed = each(0..4)
  play(() => {
    came_up = play_season(seed, 800)
    for kind in Kind.all {
      expect came_up.has(:accepted(kind)) and came_up.has(:refused(kind))
    }

    for position in [Position.approved, :waiting, :change_waiting] {
      expect came_up.has(:line(position))
    }

    for event in [Event.outdated_review, :spare, :junk_cleared, :book_left_out] {
      expect came_up.has(event)
    }
  })
}

// A step that has been sent, with the model on each side of it, and what the server then showed.
data Turn { step: Step, is_accepted: Bool, before: Library, after: Library, screens: Screens }

// Returns what came up.
fn play_season(seed: Int, step_count: Int) -> ignorable Set<Event> {
  var season = Season(2), histories: List<List<Library>> = [[], []]
  var dice = random.new(seed), came_up = Set<Event>()
  for _ in 0..step_count {
    contest = if dice.below(4) == 0 { 1 } else { 0 }
    histories[contest].insert(0, season.model)
    turn = take_turn(edit season, any_step_after(edit dice, histories[contest], contest))
    check_no_harm(turn)
    for event in events_of(turn) { came_up.add(event) }
  }

  for contest in 0..2 { season.checked_screens(contest) }
  came_up
}

fn take_turn(edit season: Season, step: Step) -> Turn {
  before = copy season.model
  is_accepted = season.send(step)
  screens = season.checked_screens(step.contest)
  Turn { step, is_accepted, before, after: season.model, screens }
}

// ## Harms, which a slip in both the server and the model would hide

fn check_no_harm(turn: Turn) {
  Turn { step, screens, .. } = turn

  // The earlier screens are drawn with today's names, since a new name is no harm.
  people = turn.before.people.with_names_of(turn.after.people)
  earlier = turn.before.contests[step.contest].screens(people)
  check_no_reason_is_lost(earlier, screens, step)
  check_changes_are_safe(earlier, screens, step.action)
  if step.action is :approve(seen, _) and seen.replaces is none {
    check_earlier_books_stay(earlier, screens)
  }

  if step.action is :clear_junk or step.action.is_about_accounts() {
    check_results_stand(earlier, screens)
  }
}

fn check_earlier_books_stay(before: Screens, after: Screens) {
  for i, was in before.own {
    now = after.own[i]
    expect now.score >= was.score and now.approved[..was.approved.size] == was.approved
    expect now.spares.filter(number => number < was.approved.size) == was.spares
  }
}

fn check_changes_are_safe(before: Screens, after: Screens, action: Action) {
  for i, was in before.own {
    now = after.own[i]
    if action is :update(_, _) | :withdraw(_)
        or (action is :send_back(seen) and not seen.is_approved) {
      expect (now.score, now.spares) == (was.score, was.spares)
      expect now.approved.map(it => it.reading) == was.approved.map(it => it.reading)
    }

    if action is :approve(seen, _)
        and seen.replaces?.ticks.all(id => seen.reading.ticks.has(id)) == true {
      expect now.score >= was.score
    }
  }
}

// Whatever the step, a book stays sent back, with its reason, unless its reader has seen that.
// A disabled reader has no screen, so theirs are compared with the model once they're back.
fn check_no_reason_is_lost(before: Screens, after: Screens, step: Step) {
  for i, was in before.own {
    if Person.all[i] is :bo and step.action == :set_bo_disabled(true) { continue }
    for book in was.books.filter(it => it.progress is :sent_back(_, _)) {
      if after.own[i].books.has(book) { continue }

      // A change's reason moves here if a librarian sends back the book itself.
      if book.progress is :sent_back(member, given)
          and book.replaces is not none
          and after.own[i].books.any(
            it => it.id == book.id and it.change_remark == Remark { member, reason: given }
          ) {
        continue
      }

      expect step.who == Person.all[i]
        and step.action is :update(seen, _) | :withdraw(seen) | :remove(seen)
        and shows_the_reasons(seen, book)
    }
  }
}

// Clearing junk or changing an account alters no score, and no place in a closed challenge.
fn check_results_stand(before: Screens, after: Screens) {
  expect after.own.map(it => it.score) == before.own.map(it => it.score)
  expect before.is_open or after.standings == before.standings
}

// ## What comes up

type Event =
  | accepted(Kind)
  | refused(Kind)
  | outdated_review
  | junk_cleared
  | spare
  | line(Position)  // in a prompt's list
  | book_left_out   // of a prompt's list

fn events_of(turn: Turn) -> List<Event> {
  Turn { step, before, screens, .. } = turn
  kind = kind_of(step.action)
  var events: List<Event> = [if turn.is_accepted { :accepted(kind) } else { :refused(kind) }]
  if step.action is :approve(seen, _) and is_outdated(seen, before.contests[step.contest]) {
    events.push(:outdated_review)
  }

  if step.action is :clear_junk and turn.after != before { events.push(:junk_cleared) }
  if screens.own.any(it => not it.spares.is_empty()) { events.push(:spare) }
  for (_, found) in screens.holders {
    for line in found.lines { events.push(:line(line.position)) }
    if found.left_out > 0 { events.push(:book_left_out) }
  }

  events
}

type Kind =
  | log
  | update
  | withdraw
  | remove
  | approve
  | approve_change
  | strike
  | strike_change
  | send_back
  | send_back_change
  | prompts
  | close
  | reopen
  | clear_junk
  | disable
  | confirm
  | role
  | rename

fn kind_of(action: Action) -> Kind {
  match action {
    :log(_) => :log
    :update(_, _) => :update
    :withdraw(_) => :withdraw
    :remove(_) => :remove
    :approve(seen, []) => if seen.replaces is none { :approve } else { :approve_change }
    :approve(seen, _) => if seen.replaces is none { :strike } else { :strike_change }
    :send_back(seen) => if seen.replaces is none { :send_back } else { :send_back_change }
    :add_prompt(_) | :update_prompt(_, _) | :move_prompt(_, _) | :remove_prompt(_) => :prompts
    :close(_) => :close
    :reopen(_) => :reopen
    :clear_junk => :clear_junk
    :set_bo_disabled(_) => :disable
    :set_confirmed(_, _) => :confirm
    :set_librarian(_, _) => :role
    :rename(_, _, _) => :rename
  }
}

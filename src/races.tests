// People who act at the same time. Their replies, and all that they then see, have to be what the
// plain model gives for those steps one at a time, in some order.
import random
import server/scenarios { Reply }
import ./fixtures { classic, entry, race, sea, short }
import ./main { play }
import ./plain_contest { Action, Contest, Library, People, Screens, Step }
import ./prompts { Wording }
import ./random_steps { any_step }
import ./season { is_right_reply, new_id, Season }

with scenarios

// Returns the model after these steps, taken in an order that gives these replies and screens.
fn explained(model: Library, sent: List<(Step, Reply)>, screens: Screens) -> Library? {
  if sent.is_empty() {
    // No screen may show yet which of two books was logged first, but their ids do.
    ids: List<Text> = model.contests[0].logged.map(it => it.id)
    is_right = model.contests[0].screens(model.people) == screens and ids == ids.sorted()
    return if is_right { model } else { none }
  }

  for first in 0..sent.size {
    var rest = copy sent
    (step, reply) = rest.remove(first)
    if not is_right_reply(model, step, reply) { continue }
    next = model.after(step, new_id(reply))
    if explained(next else model, rest, screens) is some(last) { return last }
  }

  none
}

// The store refuses any write whose sender is demoted while it's under way.
fn is_cut_off(step: Step, reply: Reply, sent: [(Step, Reply)]) -> Bool {
  demotion = Action.set_librarian(step.who, false)
  reply.status() == 403
    and reply.contains("right_ended")
    and sent.any(((other, answer)) => other.action == demotion and answer.status() == 200)
}

fn send_together(edit season: Season, steps: [Step], seed: Int) {
  replies = race(seed, steps.map(step => season.call_for(step)))
  sent = List.filled_by(steps.size, i => (steps[i], replies[i]))
  model = explained(
    season.model,
    sent.filter(((step, reply)) => not is_cut_off(step, reply, sent)),
    season.screens(0),
  )
  expect model is not none
  season.model = model else return
  season.welcome_back()
}

// approvals.tests has two more: an approval against an edit, and against other verdicts.
type Clash =
  | removal_and_approval
  | two_edits
  | two_approvals_for_one_prompt
  | one_book_logged_twice
  | closing
  | tick_and_its_prompt
  | unconfirming

// A race has just one challenge.
fn contest_of(season: Season) -> read Contest { season.model.contests[0] }

fn bo_approves_emma(model: Contest) -> Step {
  Step { who: :bo, action: :approve(model.review(model.logged[0]), []) }
}

// Ann's two books wait for approval, and both are ticked as classics.
fn Clash.steps(self, model: Contest, people: People) -> List<Step> {
  (emma, kim) = (model.logged[0].shown(people), model.logged[1].shown(people))
  approval = bo_approves_emma(model)
  new_ticks = Step { who: :ann, action: :update(emma, entry("Emma", [sea])) }
  logging = Step { who: :ann, action: :log(entry("Silk", [short])) }
  last_prompt = model.prompts[3]
  match self {
    :removal_and_approval => [Step { who: :ann, action: :remove(emma) }, approval]
    :two_edits => [new_ticks, Step { who: :ann, action: :update(emma, entry("Emma", [short])) }]
    :two_approvals_for_one_prompt => [
      approval,
      Step { who: :admin, action: :approve(model.review(model.logged[1]), []) },
    ]
    :one_book_logged_twice => [
      logging,
      logging,
      Step { who: :ann, action: :update(kim, entry("Silk", [sea])) },
    ]
    :closing => [Step { who: :admin, action: :close(model.managed()) }, approval, logging]
    :unconfirming => [Step { who: :admin, action: :set_confirmed(:bo, false) }, approval]
    :tick_and_its_prompt => [
      logging,
      Step { who: :admin, action: :remove_prompt(last_prompt) },
      Step { who: :admin, action: :update_prompt(last_prompt, Wording { text: "Long" }) },
    ]
  }
}

fn with_two_books() -> Season {
  var season = Season(1)
  for title in ["Emma", "Kim"] {
    season.send(Step { who: :ann, action: :log(entry(title, [classic])) })
  }

  season
}

test "steps that clash take effect one at a time" (seed: u32) {
  set_time_limit(10m)
  clash = each(Clash.all)
  play(() => {
    var season = with_two_books()
    steps = clash.steps(contest_of(season), season.model.people)
    send_together(edit season, steps, seed)
  })
}

test "clearing junk, closing and changes to accounts take effect one at a time" (seed: u32) {
  set_time_limit(5m)
  play(() => {
    var season = with_two_books()
    season.send(bo_approves_emma(contest_of(season)))
    season.send(Step { who: :bo, action: :log(entry("Junk", [short])) })
    season.send(Step { who: :admin, action: :set_bo_disabled(true) })
    actions: List<Action> = [
      :clear_junk,
      :set_bo_disabled(false),
      :close(contest_of(season).managed()),
      :set_librarian(:ann, true),
    ]
    send_together(edit season, actions.map(action => Step { who: :admin, action }), seed)
    season.checked_screens(0)
  })
}

test "new names for one person take effect one at a time, as roles change" (seed: u32) {
  set_time_limit(5m)
  play(() => {
    var season = with_two_books()
    season.send(Step { who: :admin, action: :set_librarian(:ann, true) })
    steps: List<Step> = [
      Step { who: :bo, action: :rename(:bo, "bo", "bo 1") },
      Step { who: :ann, action: :rename(:bo, "bo", "bo 2") },
      Step { who: :admin, action: :set_librarian(:ann, false) },
      bo_approves_emma(contest_of(season)),
    ]
    send_together(edit season, steps, seed)
  })
}

test "the ways that a change can end take effect one at a time" (seed: u32) {
  set_time_limit(5m)
  play(() => {
    var season = with_two_books()
    season.send(bo_approves_emma(contest_of(season)))
    unchanged = contest_of(season).logged[0].shown(season.model.people)
    season.send(Step {
      who: :ann,
      action: :update(unchanged, entry("Emma", [sea, classic, short])),
    })

    model = copy contest_of(season)
    (book, emma) = (model.logged[0], model.logged[0].shown(season.model.people))
    (change, approved) = (model.review(book), model.review(book.without_change()))
    steps: List<Step> = [
      Step { who: :bo, action: :approve(change, [sea]) },
      Step { who: :bo, action: :send_back(change) },
      Step { who: :admin, action: :send_back(approved) },
      Step { who: :ann, action: :withdraw(emma) },
      Step { who: :ann, action: :update(emma, entry("Emma", [short])) },
    ]
    send_together(edit season, steps, seed)
  })
}

test "random steps that are sent together take effect one at a time" (seed: u32) {
  set_time_limit(5m)
  play(() => {
    var season = with_two_books(), dice = random.new(seed)
    for _ in 0..10 {
      steps = List.filled_by(4, _ => any_step(edit dice, contest_of(season), season.model.people))
      send_together(edit season, steps, dice.below(1_000_000))
    }
  })
}

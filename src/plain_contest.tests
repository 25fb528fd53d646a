// A plain model of a library's people and challenges, written from NOTES.md. It uses the types that
// the page is sent, but none of the server's code.
import ./approvals { OtherBook, Request, Review }
import ./books { ApprovedVersion, Entry, OwnBook, Progress, Remark, Struck }
import ./fixtures { entry, spring }
import ./holders { Count, Holders, Line, Position }
import ./manage { Managed }
import ./prompts { Wording }
import ./saved/book { Reading }
import ./saved/challenge { Prompt, PromptText }

// They're in the order of their names, which a season only adds to. Ann and Bo begin as members.
pub table Person | starts_as: Str {
  admin          | "Admin"
  ann            | "ann"
  bo             | "bo"
}

// An action holds what its sender saw, which may be out of date by the time that it's sent.
pub type Action =
  | log(Entry)
  | update(OwnBook, Entry)
  | withdraw(OwnBook)
  | remove(OwnBook)
  | approve(Review, struck: List<Int>)
  | send_back(Review)
  | add_prompt(Wording)
  | update_prompt(Prompt, Wording)
  | move_prompt(id: Int, before: Int?)
  | remove_prompt(Prompt)
  | close(Managed)
  | reopen(Managed)
  | clear_junk
  | set_bo_disabled(Bool)
  | set_confirmed(Person, Bool)
  | set_librarian(Person, Bool)
  | rename(Person, seen: Text, typed: Text)

pub fn Action.is_about_accounts(self) -> Bool {
  self is :set_bo_disabled(_) | :set_confirmed(_, _) | :set_librarian(_, _) | :rename(_, _, _)
}

// `contest` is a position in `Library.contests`.
pub data Step { who: Person, action: Action, contest: Size = 0 }

pub const reason = "It doesn't fit."

// Someone who has been enabled again is signed out until they next sign in.
pub type Presence = signed_in | signed_out | disabled

pub data Account {
  name: Text,
  is_confirmed: Bool,
  is_librarian: Bool,
  presence: Presence = :signed_in,
}

// There's an account for each Person. Nothing else holds a name, so renaming changes only this.
pub data People { accounts: List<Account> }

pub type Verdict = waiting | approved(by: Person) | sent_back(by: Person)

pub data Version { reading: Reading, verdict: Verdict = :waiting }

pub data Logged {
  id: Text,
  reader: Person,
  note: Text,
  version: Version,
  change: Version? = none,
  strike: (Person, List<PromptText>)? = none,
  change_sent_back_by: Person? = none,  // if the book itself has since been sent back
  approval_number: Int = 0,
}

pub data Contest {
  prompts: List<Prompt>,
  prompts_added: Int,
  is_open: Bool = true,
  logged: List<Logged> = [],
  approvals_given: Int = 0,
  librarians_at_close: List<Person> = [],
}

pub data Library { people: People, contests: List<Contest> }

// ## Taking a step

// Returns none if the step is refused. `new_id` is for the book, if the step logs one.
pub fn Library.after(self, step: Step, new_id: Str) -> Library? {
  Step { who, action, .. } = step
  var next = copy self
  edit contest = next.contests[step.contest]
  try only_if(@people.is_signed_in(who) and @people.may_try(who, action))
  try only_if(contest.is_open or action is :close(_) | :reopen(_) or action.is_about_accounts())

  try match action {
    :log(typed) => contest.log(who, typed, new_id)
    :update(seen, typed) => contest.update(who, seen, typed, @people)
    :withdraw(seen) => contest.withdraw(who, seen, @people)
    :remove(seen) => contest.remove(who, seen, @people)
    :approve(seen, struck) => contest.approve(who, seen, struck)
    :send_back(seen) if seen.is_approved => contest.undo_approval(who, seen)
    :send_back(seen) => contest.send_back(who, seen)
    :add_prompt(wording) => contest.add_prompt(wording)
    :update_prompt(seen, wording) => contest.update_prompt(seen, wording)
    :move_prompt(id, before) => contest.move_prompt(id, before)
    :remove_prompt(seen) => contest.remove_prompt(seen)
    :close(seen) => contest.set_open(false, seen, @people)
    :reopen(seen) => contest.set_open(true, seen, @people)
    :clear_junk => some(contest.clear_junk(@people))
    :set_bo_disabled(to) => some(next.people.set_disabled(:bo, to))
    :set_confirmed(whom, to) => some(next.people.set_confirmed(whom, to))
    :set_librarian(whom, to) => some(next.people.set_librarian(whom, to))
    :rename(whom, seen, typed) => next.people.rename(whom, seen, typed)
  }

  next
}

// A part of a step returns `accepted`, or none if it's refused.
const accepted: ()? = some(())

fn only_if(is_allowed: Bool) -> ()? {
  if is_allowed { accepted } else { none }
}

// ## People

pub fn People.name_of(self, who: Person) -> Text { @accounts[Int(who)].name }

pub fn People.with_names_of(self, others: People) -> People {
  People {
    accounts: Person.all.map(who => Account { ..@accounts[Int(who)], name: others.name_of(who) }),
  }
}

pub fn People.is_signed_in(self, who: Person) -> Bool { @accounts[Int(who)].presence is :signed_in }

fn People.is_librarian(self, who: Person) -> Bool { @accounts[Int(who)].is_librarian }

fn People.librarians(self) -> List<Person> { Person.all.filter(who => @is_librarian(who)) }

fn People.may_try(self, who: Person, action: Action) -> Bool {
  match action {
    :log(_) | :update(_, _) | :withdraw(_) | :remove(_) => true
    :send_back(seen) if seen.is_approved => @is_librarian(who)
    :approve(_, _) | :send_back(_) => @is_librarian(who) or @accounts[Int(who)].is_confirmed
    :set_librarian(whom, _) => who is :admin and whom != who
    :rename(whom, _, _) if whom == who => true
    :rename(whom, _, _) if @is_librarian(whom) => who is :admin
    :set_bo_disabled(_) if @is_librarian(:bo) => who is :admin
    else => @is_librarian(who)
  }
}

fn People.set_disabled(edit self, whom: Person, is_disabled: Bool) {
  edit account = @accounts[Int(whom)]
  if is_disabled {
    account.presence = :disabled
  } else if account.presence is :disabled {
    account.presence = :signed_out
  }
}

fn People.set_confirmed(edit self, whom: Person, to: Bool) {
  @accounts[Int(whom)].is_confirmed = to
}

fn People.set_librarian(edit self, whom: Person, to: Bool) {
  @accounts[Int(whom)].is_librarian = to
}

fn People.rename(edit self, whom: Person, seen: Str, typed: Str) -> ()? {
  try only_if(seen == @name_of(whom))
  @accounts[Int(whom)].name = typed
  accepted
}

// ## A reader's books

pub fn Logged.latest(self) -> Version { @change else @version }

pub fn Logged.without_change(self) -> Logged { Logged { ..self, change: none } }

fn Logged.versions(self) -> List<Reading> { [@version.reading, @latest().reading] }

fn Logged.counts(self) -> Bool { @version.verdict is :approved(_) }

fn Logged.is_waiting(self) -> Bool { @latest().verdict is :waiting }

fn Contest.log(edit self, who: Person, typed: Entry, id: Str) -> ()? {
  version = Version { reading: try @tidied(typed, who, id) }
  @logged.push(Logged { id, reader: who, note: typed.note, version })
  accepted
}

fn Contest.update(edit self, who: Person, seen: OwnBook, typed: Entry, people: People) -> ()? {
  reading = try @tidied(typed, who, seen.id)
  edit book = @logged[try @logged.find_where(it => it.reader == who and it.id == seen.id)]
  try only_if(book.entry() == seen.entry)
  if book.latest().verdict is :sent_back(_) or book.strike is not none {
    try only_if(shows_the_reasons(seen, book.shown(people)))
  }

  if book.counts() {
    book.change = if reading == book.version.reading { none } else { Version { reading } }
  } else {
    book.version = Version { reading }
  }

  book.note = typed.note
  book.strike = none
  book.change_sent_back_by = none
  accepted
}

fn Contest.withdraw(edit self, who: Person, seen: OwnBook, people: People) -> ()? {
  try only_if(seen.replaces is not none)
  @logged[try @find_own(who, seen, people)].change = none
  accepted
}

fn Contest.remove(edit self, who: Person, seen: OwnBook, people: People) -> ()? {
  _ = @logged.remove(try @find_own(who, seen, people))
  accepted
}

fn Contest.find_own(self, who: Person, seen: OwnBook, people: People) -> Size? {
  @logged.find_where(it => it.reader == who and it.shown(people) == seen)
}

// The entry as it's saved, or none if a tick isn't on the card or the reader has that book already.
fn Contest.tidied(self, entry: Entry, reader: Person, id: Str) -> Reading? {
  Entry { title, author, finished_on, ticks, .. } = entry
  reading = Reading { title, author, finished_on, ticks: Set.of(ticks).into_list().sorted() }
  try only_if(ticks.all(tick => @prompts.any(it => it.id == tick)))
  others = @logged.filter(it => it.reader == reader and it.id != id).flat_map(it => it.versions())
  try only_if(others.all(it => it.title != title or not share_author(it, reading)))
  reading
}

// The seasons' spellings of one author differ only in case.
fn share_author(one: Reading, other: Reading) -> Bool {
  one.author.equals_no_case_ascii(other.author)
}

pub fn shows_the_reasons(seen: OwnBook, book: OwnBook) -> Bool {
  OwnBook { ..seen, replaces: book.replaces } == book
}

// ## Verdicts

fn Contest.approve(edit self, who: Person, seen: Review, struck: [Int]) -> ()? {
  edit book = @logged[try @find_waiting(who, seen)]
  ticks = seen.reading.ticks.filter(id => not struck.has(id))
  try only_if(struck.all(id => seen.reading.ticks.has(id)) and not ticks.is_empty())
  if seen.replaces is some(approved) { try only_if(not struck.any(id => approved.ticks.has(id))) }

  if not struck.is_empty() {
    book.strike = (who, seen.prompts.filter(it => not ticks.has(it.id)).map(it => it.text))
  }

  @approvals_given += 1
  if book.change is none { book.approval_number = @approvals_given }
  book.version = Version { reading: Reading { ..seen.reading, ticks }, verdict: :approved(who) }
  book.change = none
  accepted
}

fn Contest.send_back(edit self, who: Person, seen: Review) -> ()? {
  edit book = @logged[try @find_waiting(who, seen)]
  returned = Version { reading: seen.reading, verdict: :sent_back(who) }
  if book.change is none { book.version = returned } else { book.change = returned }
  accepted
}

fn Contest.find_waiting(self, judge: Person, seen: Review) -> Size? {
  @logged.find_where(it => it.reader != judge and it.is_waiting() and @review(it) == seen)
}

fn Contest.undo_approval(edit self, who: Person, seen: Review) -> ()? {
  at = try @logged.find_where(it => it.reader != who and @review(it.without_change()) == seen)
  edit book = @logged[at]
  if book.latest().verdict is :sent_back(member) { book.change_sent_back_by = member }
  book.version = Version { reading: book.latest().reading, verdict: :sent_back(who) }
  book.change = none
  accepted
}

// ## Managing a challenge

fn Contest.add_prompt(edit self, wording: Wording) -> ()? {
  @prompts_added += 1
  @prompts.push(Prompt { id: @prompts_added, text: wording.text, hint: wording.hint })
  only_if(@prompts_differ())
}

fn Contest.update_prompt(edit self, seen: Prompt, wording: Wording) -> ()? {
  try only_if(wording.text == seen.text or not @is_ticked(seen.id))
  @prompts[try @prompts.find(seen)] = Prompt { id: seen.id, text: wording.text, hint: wording.hint }
  only_if(@prompts_differ())
}

fn Contest.move_prompt(edit self, id: Int, before: Int?) -> ()? {
  moved = @prompts.remove(try @prompts.find_where(it => it.id == id))
  to = if before is none { @prompts.size } else { try @prompts.find_where(it => it.id == before) }
  @prompts.insert(to, moved)
  accepted
}

fn Contest.remove_prompt(edit self, seen: Prompt) -> ()? {
  try only_if(@prompts.size > 1 and not @is_ticked(seen.id))
  _ = @prompts.remove(try @prompts.find(seen))
  accepted
}

fn Contest.prompts_differ(self) -> Bool {
  Set.of(@prompts.map(it => it.text)).size == @prompts.size
}

fn Contest.is_ticked(self, id: Int) -> Bool {
  @logged.flat_map(it => it.versions()).any(it => it.ticks.has(id))
}

fn Contest.set_open(edit self, is_open: Bool, seen: Managed, people: People) -> ()? {
  try only_if(seen == @managed())
  if @is_open { @librarians_at_close = people.librarians() }
  @is_open = is_open
  accepted
}

fn Contest.clear_junk(edit self, people: People) {
  @logged = @logged.filter_map(it => {
    if people.accounts[Int(it.reader)].presence != :disabled { return some(copy it) }
    if it.counts() { some(it.without_change()) } else { none }
  })
}

// ## What people see

pub fn Logged.entry(self) -> Entry {
  Reading { title, author, finished_on, ticks } = @latest().reading
  Entry { title, author, finished_on, ticks, note: @note }
}

pub fn Logged.shown(self, people: People) -> OwnBook {
  progress: Progress = match @latest().verdict {
    :waiting => :waiting
    :approved(approver) => :approved(people.name_of(approver))
    :sent_back(member) => :sent_back(people.name_of(member), reason)
  }

  var book = OwnBook { id: @id, entry: @entry(), progress }
  if @change is not none and @version.verdict is :approved(approver) {
    book.replaces = ApprovedVersion {
      reading: @version.reading,
      approver: people.name_of(approver),
    }
  }

  if @strike is some((member, prompts)) {
    book.struck = Struck { member: people.name_of(member), prompts, reason }
  }

  if @change_sent_back_by is some(member) {
    book.change_remark = Remark { member: people.name_of(member), reason }
  }

  book
}

pub fn Contest.waiting(self) -> List<Logged> { @logged.filter(it => it.is_waiting()) }

pub fn Contest.review(self, book: Logged) -> Review {
  Version { reading, verdict } = book.latest()
  Review {
    id: book.id,
    reading,
    prompts: @prompts.filter(it => reading.ticks.has(it.id)).sorted_by(it => it.id),
    note: book.note,
    is_approved: verdict is :approved(_),
    replaces: if book.change is none { none } else { book.version.reading },
  }
}

pub fn Contest.managed(self) -> Managed {
  Managed {
    details: spring(),
    stage: if @is_open { :open } else { :closed },
    prompts: @prompts,
    waiting_count: @waiting().size,
    may_delete: @is_open and @logged.is_empty(),
  }
}

pub data Row { place: Int?, name: Text, score: Int, spares: Int }

pub data OwnScreens {
  is_signed_in: Bool,  // If not, the next two are empty.
  books: List<OwnBook>,
  to_approve: List<Request>,
  approved: List<Review>,  // in the order that they went on the card
  score: Int,
  spares: List<Size>,
}

pub data Marks { name: Text, is_confirmed: Bool, is_librarian: Bool, is_disabled: Bool }

pub data Screens {
  is_open: Bool,
  prompts: List<Prompt>,
  standings: List<Row>,
  own: List<OwnScreens>,  // for each Person
  people: List<Marks>,    // the same

  // The admin's count and first page for each prompt.
  holders: List<(Count, Holders)>,
}

pub fn Contest.screens(self, people: People) -> Screens {
  own = Person.all.map(who => @own_screens(who, people))
  standings = @standings(own, people)
  marks = people.accounts.map(it => Marks {
    name: it.name,
    is_confirmed: it.is_confirmed,
    is_librarian: it.is_librarian,
    is_disabled: it.presence is :disabled,
  })

  holders = @prompts.map(it => @holders(it.id, people))
  Screens { is_open: @is_open, prompts: @prompts, standings, own, people: marks, holders }
}

fn Contest.standings(self, own: [OwnScreens], people: People) -> List<Row> {
  var rows = List<Row>()
  librarians = if @is_open { people.librarians() } else { @librarians_at_close }
  for is_librarian in [false, true] {
    for score in reverse 1..=@prompts.size {
      place: Int? = if is_librarian { none } else { rows.size + 1 }
      for who in Person.all {
        screens = own[Int(who)]
        if screens.score != score or librarians.has(who) != is_librarian { continue }
        rows.push(Row { place, name: people.name_of(who), score, spares: screens.spares.size })
      }
    }
  }

  rows
}

fn Contest.holders(self, prompt_id: Int, people: People) -> (Count, Holders) {
  var lines = List<Line>(), left_out = 0
  for book in @logged {
    is_change = not book.version.reading.ticks.has(prompt_id)
    Version { reading, verdict } = if is_change { book.latest() } else { book.version }
    if not reading.ticks.has(prompt_id) { continue }
    if verdict is :sent_back(_) and book.reader != :admin {
      left_out += 1
      continue
    }

    lines.push(Line {
      book_id: book.id,
      reader: people.name_of(book.reader),
      title: reading.title,
      author: reading.author,
      position: position_of(verdict, is_change),
    })
  }

  (
    Count { prompt_id, books: lines.size + left_out },
    Holders { lines: lines[..min(lines.size, 20)], total: lines.size, page_size: 20, left_out },
  )
}

table position_of(verdict: Verdict, is_change: Bool) -> Position {
  :approved(_)  | _     => :approved
  :waiting      | false => :waiting
  :waiting      | true  => :change_waiting
  :sent_back(_) | false => :sent_back
  :sent_back(_) | true  => :change_sent_back
}

fn Contest.own_screens(self, who: Person, people: People) -> OwnScreens {
  own = @logged.filter(it => it.reader == who)
  approved = own.filter(it => it.counts()).sorted_by(it => it.approval_number)
  var score = 0, spares = List<Size>()
  for number, _ in approved {
    best = best_score(approved[..number + 1], @prompts)
    if best == score { spares.push(number) }
    score = best
  }

  is_signed_in = people.is_signed_in(who)
  OwnScreens {
    is_signed_in,
    books: if is_signed_in { own.map(it => it.shown(people)).reversed() } else { [] },
    to_approve: @waiting()
      .filter(it => is_signed_in and it.reader != who)
      .map(it => @request(it, people)),
    approved: approved.map(it => @review(it.without_change())),
    score,
    spares,
  }
}

fn Contest.request(self, waiting: Logged, people: People) -> Request {
  var others = List<OtherBook>()
  asked = waiting.latest().reading
  for other in @logged {
    if other.reader != waiting.reader or other == waiting { continue }
    if other.version.verdict is :sent_back(_) { continue }
    Reading { title, author, .. } = other.version.reading
    has_same_author = share_author(other.version.reading, asked)
    others.push(OtherBook { title, author, has_same_author })
    change = other.latest().reading
    if other.is_waiting() and (change.title != title or change.author != author) {
      others.push(OtherBook {
        title: change.title,
        author: change.author,
        has_same_author: share_author(change, asked),
        is_change: true,
      })
    }
  }

  Request { reader: people.name_of(waiting.reader), review: @review(waiting), others }
}

// Tries every book on each prompt in turn.
fn best_score(books: [Logged], prompts: [Prompt], used: List<Size> = []) -> Int {
  prompt = prompts.first() else return 0
  var best = best_score(books, prompts[1..], used)
  for number, book in books {
    if book.version.reading.ticks.has(prompt.id) and not used.has(number) {
      best = max(best, 1 + best_score(books, prompts[1..], used + [number]))
    }
  }

  best
}

// A plain model of one challenge, written from NOTES.md. It uses the types that the page is sent,
// but none of the server's code.
import ./approvals { OtherBook, Request, Review }
import ./books { ApprovedVersion, Entry, OwnBook, Progress, Remark, Struck }
import ./fixtures { spring }
import ./holders { Count, Holders, Line, Position }
import ./manage { Managed }
import ./prompts { Wording }
import ./saved/book { Reading }
import ./saved/challenge { Prompt }

// They're in the order of their names, which a season only adds to. Ann and Bo begin as members.
pub table Person | starts_as: Str {
  admin          | "Admin"
  ann            | "ann"
  bo             | "bo"
}

// An action holds what its sender saw, which may be out of date by the time that it's sent.
pub type Action =
  | log(Entry)
  | update(OwnBook, Entry)
  | withdraw(OwnBook)
  | remove(OwnBook)
  | approve(Review, struck: List<Int>)
  | send_back(Review)
  | add_prompt(Wording)
  | update_prompt(Prompt, Wording)
  | move_prompt(id: Int, before: Int?)
  | remove_prompt(Prompt)
  | close(Managed)
  | reopen(Managed)
  | clear_junk
  | set_bo_disabled(Bool)
  | set_confirmed(Person, Bool)
  | set_librarian(Person, Bool)
  | rename(Person, seen: Text, typed: Text)

pub fn Action.is_about_accounts(self) -> Bool {
  self is :set_bo_disabled(_) | :set_confirmed(_, _) | :set_librarian(_, _) | :rename(_, _, _)
}

pub data Step { who: Person, action: Action }

pub const reason = "It doesn't fit."

pub data Logged { reader: Person, book: OwnBook, approval_number: Int = 0 }

// Someone who has been enabled again is signed out until they next sign in.
pub type Presence = signed_in | signed_out | disabled

pub data Account {
  name: Text,
  is_confirmed: Bool,
  is_librarian: Bool,
  presence: Presence = :signed_in,
}

pub data Contest {
  prompts: List<Prompt>,
  prompts_added: Int,
  is_open: Bool = true,
  logged: List<Logged> = [],
  approvals_given: Int = 0,
  accounts_at_close: List<Account> = [],

  // For each Person. Every challenge on a server has the same ones.
  accounts: List<Account>,
}

// ## Changes

// Returns none if the step is refused. `new_id` is for the book, if the step logs one.
pub fn Contest.after(self, step: Step, new_id: Str) -> Contest? {
  Step { who, action } = step
  try only_if(@is_signed_in(who) and @may_try(who, action))
  try only_if(@is_open or action is :close(_) | :reopen(_) or action.is_about_accounts())

  var next = copy self
  match action {
    :log(entry) => {
      book = OwnBook { id: new_id, entry: try @tidied(entry, who, new_id), progress: :waiting }
      next.logged.push(Logged { reader: who, book })
    }
    :update(seen, typed) => {
      at = try @logged.find_where(it => it.reader == who and it.book.id == seen.id)
      edit book = next.logged[at].book
      try only_if(book.entry == seen.entry)
      if book.progress is :sent_back(_, _) or book.struck is not none {
        try only_if(shows_the_reasons(seen, book))
      }

      entry = try @tidied(typed, who, seen.id)
      if approved_version(book) is some(approved) {
        is_change = reading_of(entry) != approved.reading
        book.progress = if is_change { :waiting } else { :approved(approved.approver) }
        book.replaces = if is_change { approved } else { none }
      } else {
        book.progress = :waiting
      }

      book.entry = entry
      book.struck = none
      book.change_remark = none
    }
    :withdraw(seen) => {
      try only_if(seen.replaces is not none)
      at = try @logged.find_where(it => it.reader == who and it.book == seen)
      next.logged[at].book = without_change(seen)
    }
    :remove(seen) =>
      _ = next.logged.remove(try @logged.find_where(it => it.reader == who and it.book == seen))
    :approve(seen, struck) => {
      at = try @logged.find_where(it => it.reader != who and @review(it.book) == seen)
      try only_if(not seen.is_approved and @logged[at].book.progress is :waiting)
      try only_if(struck.all(id => seen.reading.ticks.has(id)))
      if seen.replaces is some(approved) {
        try only_if(not struck.any(id => approved.ticks.has(id)))
      }

      kept = seen.reading.ticks.filter(id => not struck.has(id))
      try only_if(not kept.is_empty())
      next.logged[at].book.entry.ticks = kept
      if not struck.is_empty() {
        prompts = seen.prompts.filter(it => not kept.has(it.id)).map(it => it.text)
        next.logged[at].book.struck = Struck { member: @name_of(who), prompts, reason }
      }

      next.approvals_given += 1
      if seen.replaces is none { next.logged[at].approval_number = next.approvals_given }
      next.logged[at].book.replaces = none
      next.logged[at].book.progress = :approved(@name_of(who))
    }
    :send_back(seen) if seen.is_approved => {
      at = try @logged.find_where(
        it => it.reader != who and @review(without_change(it.book)) == seen
      )
      try only_if(@accounts[Int(who)].is_librarian)
      if @logged[at].book.progress is :sent_back(member, _) {
        next.logged[at].book.change_remark = Remark { member, reason }
      }

      next.logged[at].book.replaces = none
      next.logged[at].book.progress = :sent_back(@name_of(who), reason)
    }
    :send_back(seen) => {
      at = try @logged.find_where(it => it.reader != who and @review(it.book) == seen)
      try only_if(@logged[at].book.progress is :waiting)
      next.logged[at].book.progress = :sent_back(@name_of(who), reason)
    }
    :add_prompt(wording) => {
      next.prompts_added += 1
      next.prompts.push(Prompt { id: next.prompts_added, text: wording.text, hint: wording.hint })
    }
    :update_prompt(seen, wording) => {
      try only_if(wording.text == seen.text or not @is_ticked(seen.id))
      next.prompts[try @prompts.find(seen)] = Prompt {
        id: seen.id,
        text: wording.text,
        hint: wording.hint,
      }
    }
    :move_prompt(id, before) => {
      moved = next.prompts.remove(try @prompts.find_where(it => it.id == id))
      to = if before is none {
        next.prompts.size
      } else {
        try next.prompts.find_where(it => it.id == before)
      }

      next.prompts.insert(to, moved)
    }
    :remove_prompt(seen) => {
      try only_if(@prompts.size > 1 and not @is_ticked(seen.id))
      _ = next.prompts.remove(try @prompts.find(seen))
    }
    :close(seen) | :reopen(seen) => {
      try only_if(seen == @managed())
      if @is_open { next.accounts_at_close = @accounts }
      next.is_open = action is :reopen(_)
    }
    :clear_junk => next.logged = @logged.filter_map(it => {
      if @accounts[Int(it.reader)].presence != :disabled { return some(copy it) }
      _ = try approved_version(it.book)
      some(Logged { ..it, book: without_change(it.book) })
    })
    :set_bo_disabled(is_disabled) => {
      edit bo = next.accounts[Int(Person.bo)]
      if is_disabled {
        bo.presence = :disabled
      } else if bo.presence is :disabled {
        bo.presence = :signed_out
      }
    }
    :set_confirmed(whom, to) => next.accounts[Int(whom)].is_confirmed = to
    :set_librarian(whom, to) => next.accounts[Int(whom)].is_librarian = to
    :rename(whom, seen, typed) => {
      try only_if(seen == @name_of(whom))
      var accounts = copy @accounts
      accounts[Int(whom)].name = typed
      next = @with_accounts(accounts)
    }
  }

  try only_if(Set.of(next.prompts.map(it => it.text)).size == next.prompts.size)
  next
}

pub fn Contest.name_of(self, who: Person) -> Text { @accounts[Int(who)].name }

// Each new name takes the old one's place wherever a book shows that.
pub fn Contest.with_accounts(self, accounts: List<Account>) -> Contest {
  names = Map.of(Person.all, who => (@name_of(who), accounts[Int(who)].name))
  var next = Contest { ..self, accounts }
  for edit logged in next.logged {
    edit book = logged.book
    book.progress = match book.progress {
      :waiting => :waiting
      :approved(approver) => :approved(names[approver])
      :sent_back(member, why) => :sent_back(names[member], why)
    }

    if edit book.replaces is some(approved) { approved.approver = names[approved.approver] }
    if edit book.struck is some(struck) { struck.member = names[struck.member] }
    if edit book.change_remark is some(remark) { remark.member = names[remark.member] }
  }

  next
}

pub fn Contest.is_signed_in(self, who: Person) -> Bool {
  @accounts[Int(who)].presence is :signed_in
}

fn Contest.may_try(self, who: Person, action: Action) -> Bool {
  account = @accounts[Int(who)]
  match action {
    :log(_) | :update(_, _) | :withdraw(_) | :remove(_) => true
    :approve(_, _) | :send_back(_) => account.is_librarian or account.is_confirmed
    :set_librarian(whom, _) => who is :admin and whom != who
    :rename(whom, _, _) if whom == who => true
    :rename(whom, _, _) if @accounts[Int(whom)].is_librarian => who is :admin
    :set_bo_disabled(_) if @accounts[Int(Person.bo)].is_librarian => who is :admin
    else => account.is_librarian
  }
}

fn only_if(is_allowed: Bool) -> ()? {
  if is_allowed { some(()) } else { none }
}

// The entry as it's saved, or none if a tick isn't on the card or the reader has that book already.
fn Contest.tidied(self, entry: Entry, reader: Person, id: Str) -> Entry? {
  try only_if(entry.ticks.all(tick => @prompts.any(it => it.id == tick)))
  others =
    @logged.filter(it => it.reader == reader and it.book.id != id).flat_map(it => versions(it.book))
  try only_if(others.all(it => it.title != entry.title or not share_author(it, entry)))
  Entry { ..entry, ticks: Set.of(entry.ticks).into_list().sorted() }
}

// The seasons' spellings of one author differ only in case.
fn share_author(one: Entry, other: Entry) -> Bool { one.author.equals_no_case_ascii(other.author) }

fn Contest.is_ticked(self, id: Int) -> Bool {
  @logged.flat_map(it => versions(it.book)).any(it => it.ticks.has(id))
}

pub fn shows_the_reasons(seen: OwnBook, book: OwnBook) -> Bool {
  OwnBook { ..seen, replaces: book.replaces } == book
}

fn reading_of(entry: Entry) -> Reading {
  Entry { title, author, finished_on, ticks, .. } = entry
  Reading { title, author, finished_on, ticks }
}

fn approved_version(book: OwnBook) -> ApprovedVersion? {
  :approved(approver) = book.progress else return book.replaces
  ApprovedVersion { reading: reading_of(book.entry), approver }
}

pub fn without_change(book: OwnBook) -> OwnBook {
  approved = book.replaces else return book
  Reading { title, author, finished_on, ticks } = approved.reading
  entry = Entry { title, author, finished_on, ticks, note: book.entry.note }
  OwnBook { ..book, entry, progress: :approved(approved.approver), replaces: none }
}

fn versions(book: OwnBook) -> List<Entry> { [without_change(book).entry, book.entry] }

pub fn Contest.waiting(self) -> List<Logged> { @logged.filter(it => it.book.progress is :waiting) }

pub fn Contest.review(self, book: OwnBook) -> Review {
  Review {
    id: book.id,
    reading: reading_of(book.entry),
    prompts: @prompts.filter(it => book.entry.ticks.has(it.id)).sorted_by(it => it.id),
    note: book.entry.note,
    is_approved: book.progress is :approved(_),
    replaces: book.replaces?.reading,
  }
}

pub fn Contest.managed(self) -> Managed {
  Managed {
    details: spring(),
    stage: if @is_open { :open } else { :closed },
    prompts: @prompts,
    waiting_count: @waiting().size,
    may_delete: @is_open and @logged.is_empty(),
  }
}

// ## What people see

pub data Row { place: Int?, name: Text, score: Int, spares: Int }

pub data OwnScreens {
  is_signed_in: Bool,  // If not, the next two are empty.
  books: List<OwnBook>,
  to_approve: List<Request>,
  approved: List<Review>,  // in the order that they went on the card
  score: Int,
  spares: List<Size>,
}

pub data Marks { name: Text, is_confirmed: Bool, is_librarian: Bool, is_disabled: Bool }

pub data Screens {
  is_open: Bool,
  prompts: List<Prompt>,
  standings: List<Row>,
  own: List<OwnScreens>,  // for each Person
  people: List<Marks>,    // the same

  // The admin's count and first page for each prompt.
  holders: List<(Count, Holders)>,
}

pub fn Contest.screens(self) -> Screens {
  own = Person.all.map(who => @own_screens(who))
  var standings = List<Row>()
  accounts = if @is_open { @accounts } else { @accounts_at_close }
  for is_librarian in [false, true] {
    for score in reverse 1..=@prompts.size {
      place: Int? = if is_librarian { none } else { standings.size + 1 }
      for i, screens in own {
        if screens.score != score or accounts[i].is_librarian != is_librarian { continue }
        standings.push(Row { place, name: @accounts[i].name, score, spares: screens.spares.size })
      }
    }
  }

  people = @accounts.map(it => Marks {
    name: it.name,
    is_confirmed: it.is_confirmed,
    is_librarian: it.is_librarian,
    is_disabled: it.presence is :disabled,
  })

  holders = @prompts.map(it => @holders(it.id))
  Screens { is_open: @is_open, prompts: @prompts, standings, own, people, holders }
}

fn Contest.holders(self, prompt_id: Int) -> (Count, Holders) {
  var lines = List<Line>(), left_out = 0
  for logged in @logged {
    both: List<OwnBook> = [without_change(logged.book), logged.book]
    version = both.first_where(it => it.entry.ticks.has(prompt_id)) else continue
    if version.progress is :sent_back(_, _) and logged.reader != :admin {
      left_out += 1
      continue
    }

    lines.push(Line {
      book_id: version.id,
      reader: @name_of(logged.reader),
      title: version.entry.title,
      author: version.entry.author,
      position: position_of(version.progress, version.replaces is not none),
    })
  }

  (
    Count { prompt_id, books: lines.size + left_out },
    Holders { lines: lines[..min(lines.size, 20)], total: lines.size, page_size: 20, left_out },
  )
}

table position_of(progress: Progress, is_change: Bool) -> Position {
  :approved(_)     | _     => :approved
  :waiting         | false => :waiting
  :waiting         | true  => :change_waiting
  :sent_back(_, _) | false => :sent_back
  :sent_back(_, _) | true  => :change_sent_back
}

fn Contest.own_screens(self, who: Person) -> OwnScreens {
  own = @logged.filter(it => it.reader == who)
  approved =
    own.filter(it => approved_version(it.book) is not none).sorted_by(it => it.approval_number)
  var score = 0, spares = List<Size>()
  for number, _ in approved {
    best = best_score(approved[..number + 1], @prompts)
    if best == score { spares.push(number) }
    score = best
  }

  OwnScreens {
    is_signed_in: @is_signed_in(who),
    books: if @is_signed_in(who) { own.map(it => it.book).reversed() } else { [] },
    to_approve: @waiting()
      .filter(it => @is_signed_in(who) and it.reader != who)
      .map(it => @request(it)),
    approved: approved.map(it => @review(without_change(it.book))),
    score,
    spares,
  }
}

fn Contest.request(self, waiting: Logged) -> Request {
  var others = List<OtherBook>()
  for other in @logged {
    if other.reader != waiting.reader or other == waiting { continue }
    if without_change(other.book).progress is :sent_back(_, _) { continue }
    entry = without_change(other.book).entry
    Entry { title, author, .. } = entry
    has_same_author = share_author(entry, waiting.book.entry)
    others.push(OtherBook { title, author, has_same_author })
    change = other.book.entry
    if other.book.progress is :waiting and (change.title != title or change.author != author) {
      others.push(OtherBook {
        title: change.title,
        author: change.author,
        has_same_author: share_author(change, waiting.book.entry),
        is_change: true,
      })
    }
  }

  Request { reader: @name_of(waiting.reader), review: @review(waiting.book), others }
}

// Tries every book on each prompt in turn.
fn best_score(books: [Logged], prompts: [Prompt], used: List<Size> = []) -> Int {
  prompt = prompts.first() else return 0
  var best = best_score(books, prompts[1..], used)
  for number, logged in books {
    if without_change(logged.book).entry.ticks.has(prompt.id) and not used.has(number) {
      best = max(best, 1 + best_score(books, prompts[1..], used + [number]))
    }
  }

  best
}

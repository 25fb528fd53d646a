// What becomes of an invitation when its sender is disabled or demoted.
import calls { Edit }
import random { Rng }
import test_tabs { css }
import server/scenarios { anonymous, checkpoint, kill, start, TestClient }
import ./account
import ./fixtures { id_of, invite, invited, joined, pick, race, signed_in }
import ./main { play }
import ./people
import ./reset
import ./roles { Role }

with scenarios

fn is_accepted(link: Text) -> Bool {
  reply = anonymous().post_call(Server.reset.set_password(link, "a-password"))
  expect reply.status() == 200 or reply.contains("This link has been used or has expired.")
  reply.status() == 200
}

fn listed(staff: TestClient) -> List<Text> { staff.send(Server.people.list()).map(it => it.name) }

test "disabling someone withdraws their unaccepted invitations for good" {
  play(() => {
    (admin, (dee, dee_id), (lee, _)) =
      (signed_in("admin"), invited("dee", :admin), invited("lee", :librarian))
    (pat, quin) = (invite(dee, "pat", :admin), invite(dee, "quin"))
    expect is_accepted(invite(dee, "ray"))
    sam = invite(lee, "sam")
    kill()
    start([])

    admin.send(Server.people.set_disabled(dee_id, true))
    expect not is_accepted(pat) and not is_accepted(quin)
    expect listed(admin) == ["Admin", "dee", "lee", "ray", "sam"]
    expect signed_in("ray").send(Server.account.my_name()) == "ray"
    expect is_accepted(sam)

    admin.send(Server.people.set_disabled(dee_id, false))
    expect not is_accepted(pat)
    expect is_accepted(invite(admin, "pat"))
  })
}

test "lowering a role withdraws the invitations that they sent last, and raising it doesn't" {
  play(() => {
    (admin, (dee, dee_id), (lee, lee_id)) =
      (signed_in("admin"), invited("dee", :admin), invited("lee", :librarian))
    (pat, _, quin) = (invite(dee, "pat"), invite(dee, "quin"), invite(lee, "quin"))
    admin.send(Server.people.set_role(dee_id, :librarian))
    expect not is_accepted(pat)
    expect is_accepted(quin)

    (sam, tam) = (invite(lee, "sam"), invite(lee, "tam"))
    admin.send(Server.people.set_role(lee_id, :admin))
    expect is_accepted(sam)
    admin.send(Server.people.set_role(lee_id, :member))
    expect not is_accepted(tam)
  })
}

test "a renamed or disabled invitee is withdrawn too, and a freed address keeps no role or mark"
    with test_tabs {
  play(() => {
    (admin, (dee, dee_id)) = (signed_in("admin"), invited("dee", :admin))
    _ = (invite(dee, "sam", :admin), invite(dee, "uma", :admin), invite(dee, "tam"))
    _ = admin.send(Server.people.rename(id_of(admin, "sam"), Edit.of("sam", "Samuel")))
    admin.send(Server.people.set_disabled(id_of(admin, "tam"), true))
    admin.send(Server.people.set_role(dee_id, :librarian))
    expect admin.open_tab("/people").texts(css("tbody small"))
      == ["admin@example.com", "dee@example.com"]

    _ = joined("uma")
    uma = admin.send(Server.people.list()).first_where(it => it.name == "uma")
    expect uma?.role == :member and uma?.is_confirmed == false
  })
}

// ## Random steps, compared with a plain model

// `sender` has the name of whoever last invited them, until they accept. `link` is the one that
// should work, if any does.
data Account {
  name: Text,
  role: Role,
  is_disabled: Bool = false,
  sender: Text? = none,
  link: Text? = none,
}

// The accounts are in the order that they were added. `links` has all that were ever mailed.
data Library { accounts: List<Account>, links: List<Text> = [], withdrawn: Int = 0 }

fn Account.is_at_work(self) -> Bool { @role != :member and not @is_disabled and @sender is none }

fn Account.is_over(self, other: Account) -> Bool {
  if @role is :admin { @name != other.name } else { other.role is :member }
}

fn Library.invite(edit self, sender: Account, name: Str, role: Role) {
  at = @accounts.find_where(it => it.name == name)
  if at is some(found) {
    known = @accounts[found]
    if known.sender is none or known.is_disabled or not sender.is_over(known) { return }
  }

  link = invite(signed_in(sender.name), name, role)
  account = Account { name, role, sender: sender.name, link }
  if at is some(found) { @accounts[found] = account } else { @accounts.push(account) }
  @links.push(link)
}

fn Library.try_link(edit self, link: Text) {
  expect is_accepted(link) == @accounts.any(it => it.link == link)
  for edit account in @accounts {
    if account.link == link { account = Account { name: account.name, role: account.role } }
  }
}

fn Library.change_someone(edit self, edit dice: Rng, staff: Account) {
  others = @accounts.filter(it => staff.is_over(it))
  if others.is_empty() { return }
  was = pick(edit dice, others)
  client = signed_in(staff.name)
  id = id_of(client, was.name)
  if was.sender is not none and dice.below(4) == 0 {
    client.send(Server.people.withdraw(id))
    return @accounts.retain(it => it.name != was.name)
  }

  var now = copy was
  if staff.role is :admin and dice.below(3) > 0 {
    now.role = pick(edit dice, Role.all)
    client.send(Server.people.set_role(id, now.role))
  } else {
    now.is_disabled = not was.is_disabled and dice.below(4) > 0
    client.send(Server.people.set_disabled(id, now.is_disabled))
  }

  if now.is_disabled { now.link = none }
  @accounts = @accounts.map(it => if it.name == was.name { now } else { it })
  if now.is_disabled or Int(now.role) < Int(was.role) {
    @withdrawn += @accounts.count(it => it.sender == was.name)
    @accounts.retain(it => it.sender != was.name)
  }
}

// Returns how many invitations went because of their senders.
fn play_invitations(seed: Int, step_count: Int) -> ignorable Int {
  var dice = random.new(seed)
  var library = Library { accounts: [Account { name: "admin", role: :admin }] }
  for (name, role) in [("dee", Role.admin), ("lee", Role.librarian)] {
    _ = invited(name, role)
    library.accounts.push(Account { name, role })
  }

  for _ in 0..step_count {
    staff = pick(edit dice, library.accounts.filter(it => it.is_at_work()))
    roll = dice.below(10)
    if roll < 4 {
      role = if staff.role is :admin { pick(edit dice, Role.all) } else { Role.member }
      library.invite(staff, "guest-{dice.below(8)}", role)
    } else if roll == 4 and not library.links.is_empty() {
      link = pick(edit dice, library.links)
      library.try_link(link)
    } else {
      library.change_someone(edit dice, staff)
    }

    everyone = signed_in(staff.name).send(Server.people.list())
    expect everyone.map(it => (it.email, it.role, it.is_disabled, it.is_invited))
      == library.accounts.map(
        it => ("{it.name}@example.com", it.role, it.is_disabled, it.sender is not none)
      )
  }

  for link in copy library.links { library.try_link(link) }
  library.withdrawn
}

test "an invitation lasts just while its last sender is neither disabled nor demoted" (seed: u32) {
  set_time_limit(5m)
  play(() => { play_invitations(seed, 30) })
}

test "invitations go as the plain model says in a long run, in which several are withdrawn" {
  set_time_limit(2m)
  play(() => { expect play_invitations(1, 150) >= 3 })
}

test "no invitation outlasts its sender in a race, unless it was accepted first" (seed: u32) {
  set_time_limit(5m)
  is_disabling = each(false, true)
  play(() => {
    (admin, (dee, dee_id)) = (signed_in("admin"), invited("dee", :admin))
    pat = invite(dee, "pat", :admin)
    removal = if is_disabling {
      admin.new_call(Server.people.set_disabled(dee_id, true))
    } else {
      admin.new_call(Server.people.set_role(dee_id, :member))
    }

    replies = race(seed, [
      removal,
      anonymous().new_call(Server.reset.set_password(pat, "a-password")),
      dee.new_call(Server.people.invite("quin", "quin@example.com", :admin)),
    ])
    expect replies[0].status() == 200 and replies[1].status() is 200 | 400
    expect replies[2].status() is 200 | 401 | 403
    expect listed(admin).join(" ")
      == if replies[1].status() == 200 { "Admin dee pat" } else { "Admin dee" }
    expect not is_accepted(pat)
  })
}

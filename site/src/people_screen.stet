// The librarians' list of accounts. For anyone else the query is refused, and they get the error
// page.
import editing { Draft }
import extra/data_table
import widgets/dialog
import ../../src/account { UserName }
import ../../src/people { Person }
import ../../src/roles { Role }
import ./layout { Field, Shell }

view PeopleScreen() at "/people" in Shell {
  live everyone = await Server.people.list()
  live is_admin = await Server.account.is_admin()
  live columns = [
    data_table.column("name", "Name", cell_class: "wrap", also_shows: ["email"]),
    data_table.column("role", "Role"),
    data_table.column("is_confirmed", "Confirmed"),
    data_table.column("changes", "Change", has_data: false),
  ]
  live table = data_table.table(@everyone, person => person.id, @columns, default_sort: "name")
  var renaming_id: Text? = none

  <title>"People"</title>
  <hgroup>
    <h1>"People"</h1>
    <p>
      "Only librarians and confirmed members can approve books. Confirm someone once you know who they are, and that this is their only account."
    </p>
  </hgroup>
  <div class="with-sidebar">
    <div class="stack">
      <data_table.Search table={@table}/>
      <data_table.Table table={@table} label="Accounts">
        view cell(person, field) {
          <PersonCell
            person={person}
            field={field}
            is_admin={@is_admin}
            on.rename={@renaming_id = person.id}
          />
        }
      </data_table.Table>
      <data_table.Footer table={@table}/>
    </div>
    <InviteForm is_admin={@is_admin}/>
  </div>
  if @everyone.first_where(it => it.id == @renaming_id) is some(person) {
    <Rename person={person} on.close={@renaming_id = none}/>
  }
}

view Rename(person: Person, on.close) {
  var draft = Draft<UserName>.of(person.name)

  <dialog.Dialog aria-label="Rename someone" on.close={on.close()}>
    <form
      edits={edit @draft}
      key={person.id}
      on.submit={
        await Server.people.rename(person.id, form)
        on.close()
      }
    >
      <h2>"Rename {person.email}"</h2>
      <p class="muted">"Everyone will see the new name, in closed challenges too."</p>
      <Field label="New name" value={edit @draft} required autocomplete="off"/>
      <footer>
        <button type="button" on.click={on.close()}>"Cancel"</button>
        <button class="primary">"Save name"</button>
      </footer>
    </form>
  </dialog.Dialog>
}

view InviteForm(is_admin: Bool) {
  <form
    class="card"
    on.submit={
      await Server.people.invite(form)
      form.reset()
    }
  >
    <h2>"Invite someone"</h2>
    <Field label="Their name" name="name" required autocomplete="off"/>
    <Field label="Their email" name="email" type="email" required autocomplete="off"/>
    <label>
      "Their role"
      <select name="role">
        for role in Role.all.filter(it => is_admin or it is :member) key role {
          <option value={role}>{role.name}</option>
        }
      </select>
    </label>
    if is_admin {
      <p class="muted">"An admin can demote or disable any other admin, including you."</p>
    }
    <button class="primary">"Invite"</button>
  </form>
}

view PersonCell(person: Person, field: Str, is_admin: Bool, on.rename) {
  match field {
    "name" => <div style.min-width="11rem">
      {person.name}<br/><small class="muted">{person.email}</small>
    </div>
    "role" => {
      {person.role.name}
      if person.is_invited { ", invited" }
      if person.is_disabled { ", disabled" }
    }
    "is_confirmed" => <Confirmation person={person}/>
    else => if person.may_change {
      <Changes person={person} is_admin={is_admin} on.rename={on.rename()}/>
    }
  }
}

view Confirmation(person: Person) {
  <div class="row">
    <span class="status" class.success={person.is_confirmed}>
      if person.is_confirmed { "Yes" } else if person.role is :member { "No" } else { "Not needed" }
    </span>
    verb = if person.is_confirmed { "Unconfirm" } else { "Confirm" }
    <button
      class="small"
      aria-label="{verb} {person.email}"
      on.click={await Server.people.set_confirmed(person.id, not person.is_confirmed)}
    >
      {verb}
    </button>
  </div>
}

view Changes(person: Person, is_admin: Bool, on.rename) {
  <div class="row">
    <button class="small" aria-label="Rename {person.email}" on.click={on.rename()}>
      "Rename"
    </button>
    for role in Role.all.filter(it => is_admin and it != person.role) key role {
      <button
        class="small"
        aria-label="Make {person.email} {role.name}"
        on.click={await Server.people.set_role(person.id, role)}
      >
        "Make {role.name}"
      </button>
    }
    verb = if person.is_disabled { "Enable" } else { "Disable" }
    <button
      class="small"
      aria-label="{verb} {person.email}"
      on.click={await Server.people.set_disabled(person.id, not person.is_disabled)}
    >
      {verb}
    </button>
    if person.is_invited {
      <button
        class="small"
        aria-label="Delete {person.email}"
        on.click={await Server.people.withdraw(person.id)}
      >
        "Delete"
      </button>
    }
  </div>
}

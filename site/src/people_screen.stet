// The coordinators' list of accounts. For anyone else the query is refused, and they get the error
// page.
import avatar { Avatar }
import widgets/dialog
import widgets/toasts
import ../../src/people { Person }
import ../../src/roles { Role }
import ./layout { Field, Shell }

view PeopleScreen() at "/people" in Shell {
  live everyone = await Server.people.list()

  <title>"People"</title>
  <header>
    <hgroup>
      <h1>"People"</h1>
      <p>
        "A field worker reads only their own interviews. A coordinator reads them all, and can demote or disable you."
      </p>
    </hgroup>
  </header>
  <InviteForm/>
  <ul class="list">
    for person in @everyone { <PersonRow person={person}/> }
  </ul>
}

view InviteForm() {
  <form
    class="card inline"
    on.submit={
      await Server.people.invite(form)
      form.reset()
      toasts.show("They've been emailed a link to choose a password.", kind: :success)
    }
  >
    <Field label="Their name" name="name" required autocomplete="off"/>
    <Field label="Their email" name="email" type="email" required autocomplete="off"/>
    <div class="short">
      <label>
        "Their role"
        <select name="role">
          for role in Role.all { <option value={role}>{role_name(role)}</option> }
        </select>
      </label>
    </div>
    <button class="primary">"Invite"</button>
  </form>
}

view PersonRow(person: Person) {
  <li tabindex="-1">
    <Avatar name={person.name}/>
    <div class="who">
      <p>
        <b>{person.name}</b>
        <span class="badge" class.primary={person.role is :coordinator}>
          {role_name(person.role)}
        </span>
        if person.is_invited { <span class="badge warning">"Invited"</span> }
        if person.is_disabled { <span class="badge danger">"Disabled"</span> }
      </p>
      <small>{person.email}</small>
    </div>
    if person.may_change { <PersonButtons person={person}/> }
  </li>
}

view PersonButtons(person: Person) {
  live verb = if person.is_disabled { "Enable" } else { "Disable" }

  <span class="row buttons">
    if person.role is :coordinator {
      <button
        class="small"
        aria-label="Make {person.email} a field worker"
        on.click={await Server.people.set_role(person.id, :field_worker)}
      >
        "Make field worker"
      </button>
    } else {
      <button
        class="small"
        aria-label="Make {person.email} a coordinator"
        on.click={await promote(person)}
      >
        "Make coordinator"
      </button>
    }
    if person.is_invited {
      <button
        class="small"
        aria-label="Withdraw the invitation to {person.email}"
        on.click={await Server.people.withdraw(person.id)}
      >
        "Withdraw"
      </button>
    } else {
      <button
        class="small"
        aria-label="{@verb} {person.email}"
        on.click={await Server.people.set_disabled(person.id, not person.is_disabled)}
      >
        {@verb}
      </button>
    }
  </span>
}

fn promote(person: Person) {
  is_sure = await dialog.confirm(
    "Make {person.name} a coordinator?",
    detail: "They'll be able to read everyone's interviews.",
    accept: "Make them one",
  )
  if is_sure { await Server.people.set_role(person.id, :coordinator) }
}

table role_name(role: Role) -> Str {
  :field_worker => "Field worker"
  :coordinator  => "Coordinator"
}

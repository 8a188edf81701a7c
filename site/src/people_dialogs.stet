// The forms that invite someone, and that change what the court knows about them.
import editing { Draft }
import ../../src/people { Account }
import ../../src/roles { Role }
import ./forms { Field, FormButtons, FormDialog }

pub view InviteDialog(is_chief: Bool, on.close) {
  <FormDialog heading="Send an invitation" on.close={on.close()}>
    <form
      on.submit={
        await Server.people.invite(form)
        on.close()
      }
    >
      <Field label="Their name" name="name" required autocomplete="off" autofocus/>
      <Field label="Their email" name="email" type="email" required autocomplete="off"/>
      <label>
        "Their role"
        <select name="role">
          for role in Role.all.filter(it => is_chief or it is :member) key role {
            <option value={role}>{role.label}</option>
          }
        </select>
      </label>
      <p class="muted">
        "Parties and lawyers are members. Nobody is served here until they've accepted."
        if is_chief {
          " A chief clerk can demote or disable any other, including you."
        }
      </p>
      <FormButtons submit="Invite" on.cancel={on.close()}/>
    </form>
  </FormDialog>
}

pub view ProfileDialog(person: Account, on.close) {
  var draft = Draft.of(person.profile)

  <FormDialog heading="Details for {person.email}" on.close={on.close()}>
    <form
      edits={edit @draft}
      key={person.id}
      on.submit={
        await Server.people.update(person.id, form)
        on.close()
      }
    >
      <Field label="Full name" value={edit @draft.name} required/>
      <Field
        label="Bar number"
        hint="Only for a lawyer. Check it before you enter it."
        value={edit @draft.bar_number}
      />
      <Field label="Firm" value={edit @draft.firm}/>
      <FormButtons submit="Save" on.cancel={on.close()}/>
    </form>
  </FormDialog>
}

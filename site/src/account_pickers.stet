// Fields in which a clerk picks someone's account.
import editing { Draft }
import text_search
import widgets/combobox { Option }
import ../../src/people { Account }
import ./picking

// Anyone can join under any name, so an option also shows the address, which has been confirmed.
fn option_for(person: Account) -> Option {
  Option { value: person.id, label: "{person.profile.name} ({person.email})" }
}

fn matching(accounts: [Account], typed: Str) -> List<Option> {
  addressed = accounts.filter(it => text_search.equals_no_case(it.email, typed.trim()))
  picking.offered(accounts.map(option_for), typed, exact: addressed.map(option_for))
}

pub view AccountPicker(edit account_id: Draft<Text?>, saved_id: Text?) {
  live everyone = Server.people.list()
  var typed = ""

  accounts = @everyone else return

  <div class="field">
    <label for="party-account">"Account"</label>
    <combobox.SelectField
      id="party-account"
      value={edit @account_id}
      options={matching(accounts, @typed)}
      saved={accounts.first_where(it => it.id == saved_id).map(option_for)}
      placeholder="Search by name or email"
      on.search={@typed = value}
    />
    <small class="muted">"If they have one, they can read the case and be served here."</small>
  </div>
}

pub view LawyerPicker() {
  live everyone = Server.people.list()
  live roll = @everyone.map(accounts => accounts.filter(it => it.profile.bar_number is not none))
  var typed = ""

  <div class="field">
    <label for="lawyer">"Lawyer"</label>
    <combobox.SearchableSelect
      id="lawyer"
      name="lawyer_id"
      options={@roll.map(lawyers => matching(lawyers, @typed))}
      no_options="Nobody on the roll matches. Add them under People."
      placeholder="Search the roll"
      required
      on.search={@typed = value}
    />
  </div>
}

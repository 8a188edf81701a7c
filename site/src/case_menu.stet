// What a clerk can do to a case as a whole.
import editing { Draft }
import icons { Icon }
import widgets/menus { MenuItem }
import ../../src/cases { Heading }
import ./forms { Field, FormButtons, FormDialog }

pub view CaseMenu(case: Heading) {
  var is_renaming = false

  <menus.Menu>
    view label() { "Manage" <Icon name={icons.chevron_down}/> }
    <MenuItem on.click={@is_renaming = true}>"Edit number and title"</MenuItem>
    <MenuItem on.click={await Server.cases.set_closed(case.id, not case.is_closed)}>
      if case.is_closed { "Reopen the case" } else { "Close the case" }
    </MenuItem>
  </menus.Menu>
  if @is_renaming {
    <RenameDialog case={case} on.close={@is_renaming = false}/>
  }
}

view RenameDialog(case: Heading, on.close) {
  var draft = Draft.of(case.caption)

  <FormDialog heading="Number and title" on.close={on.close()}>
    <form
      edits={edit @draft}
      key={case.id}
      on.submit={
        await Server.cases.rename(case.id, form)
        on.close()
      }
    >
      <Field label="Case number" value={edit @draft.number} required/>
      <Field label="Title" value={edit @draft.title} required/>
      <FormButtons submit="Save" on.cancel={on.close()}/>
    </form>
  </FormDialog>
}

// The controls that add, rename and remove details.
import icons { Icon }
import widgets/dialog
import widgets/menus { Menu, MenuItem }
import widgets/toasts
import ../../rules/details { Detail, Refusal }
import ../../state/study

pub view DetailsBar() {
  var is_adding = false

  <div class="details" role="group" aria-label="Details" tabindex="-1">
    for detail in study.details.all { <DetailMenu detail={detail}/> }
    <button class="small ghost" on.click={@is_adding = true}>
      <Icon name={icons.plus}/>
      "Add a detail"
    </button>
  </div>
  if @is_adding {
    <NameDialog key="new" renamed={none} on.close={@is_adding = false}/>
  }
}

view DetailMenu(detail: Detail) {
  var is_renaming = false

  <Menu class="small" aria-label="Change {detail.name}">
    view label() {
      <span class="detail-name">{detail.name}</span>
      <Icon name={icons.chevron_down}/>
    }
    <MenuItem on.click={@is_renaming = true}>"Rename {detail.name}"</MenuItem>
    <MenuItem on.click={remove(detail.id)}>"Remove {detail.name}"</MenuItem>
  </Menu>
  if @is_renaming {
    <NameDialog renamed={detail} on.close={@is_renaming = false}/>
  }
}

action remove(id: Int) {
  overlap if running

  removed = study.remove_detail(id) else return
  if await toasts.show_with_button("Removed “{removed.name}”", "Undo") {
    study.restore_detail(removed)
  }
}

view NameDialog(renamed: read Detail?, on.close) {
  var name: Text = renamed?.name else ""
  var refusal: Refusal? = none

  fn submit() {
    @refusal = if renamed is some(detail) {
      study.rename_detail(detail.id, @name)
    } else {
      study.add_detail(@name)
    }

    if @refusal is none { on.close() }
  }

  title = if renamed is none { "Add a detail" } else { "Rename a detail" }

  <dialog.Dialog aria-label={title} on.close={on.close()}>
    <form on.submit={submit()}>
      <h3>{title}</h3>
      <label>
        "Name"
        <input
          autofocus
          autocomplete="off"
          placeholder="Such as Age or Neighborhood"
          aria-invalid={@refusal is not none}
          value={edit @name}
          on.input={@refusal = none}
        />
      </label>
      if @refusal is some(refusal) { <p class="danger" role="alert">{refusal.reason}</p> }
      <footer>
        <button type="button" on.click={on.close()}>"Cancel"</button>
        <button class="primary">
          if renamed is none { "Add" } else { "Rename" }
        </button>
      </footer>
    </form>
  </dialog.Dialog>
}

// The shared list of circumstances.
import calls
import icons { Icon }
import router
import widgets/menus { Menu, MenuItem }
import ../../share/themes { Theme }
import ../../src/account
import ../../src/circumstances { Circumstance, Usage }
import ./circumstance_forms { NewCircumstanceDialog, RewordDialog }
import ./controls { confirm_deletion }
import ./layout { Shell }

view CircumstancesScreen() at "/circumstances" in Shell {
  live me = await Server.account.me()
  live list = await Server.circumstances.usage()
  var is_adding = false

  <title>"Circumstances"</title>
  <header>
    <hgroup>
      <h1>"Circumstances"</h1>
      <p>
        "Every project is described from this one list, so that any two can be compared. Editors keep it."
      </p>
    </hgroup>
    if @me.may_edit {
      <button class="primary" on.click={@is_adding = true}>"Add a circumstance"</button>
    }
  </header>
  if @list.is_empty() {
    <div class="empty">
      <p>"The list is empty."</p>
      if @me.may_edit {
        <button on.click={await Server.circumstances.add_suggested()}>
          "Start from a suggested list"
        </button>
      }
    </div>
  }
  <div class="halves">
    for theme in Theme.all {
      in_theme = @list.filter(it => it.circumstance.wording.theme == theme)
      if in_theme.is_empty() { continue }
      <section class="card" aria-label={theme.label}>
        <h2>{theme.label}</h2>
        <ul class="list">
          for usage in in_theme key usage.circumstance.id {
            <CircumstanceRow usage={usage} may_edit={@me.may_edit}/>
          }
        </ul>
      </section>
    }
  </div>
  if @is_adding { <NewCircumstanceDialog on.close={@is_adding = false}/> }
}

view CircumstanceRow(usage: Usage, may_edit: Bool) {
  circumstance = usage.circumstance

  <li>
    <div>
      <h3>{circumstance.wording.name}</h3>
      <small>{circumstance.wording.meaning}</small>
    </div>
    if circumstance.is_retired { <span class="badge">"Retired"</span> }
    <small class="muted count">{usage.project_count.with_noun("project", "projects")}</small>
    if may_edit {
      <CircumstanceMenu circumstance={circumstance} is_in_use={usage.is_in_use}/>
    }
  </li>
}

view CircumstanceMenu(circumstance: Circumstance, is_in_use: Bool) {
  live name = circumstance.wording.name
  live decision = calls.deciding_on(circumstance)
  var is_rewording = false

  action delete() {
    skip if running

    if await confirm_deletion("“{@name}”") { await Server.circumstances.delete(@decision.seen) }
  }

  <Menu class="ghost icon small" aria-label="Change {@name}">
    view label() { <Icon name={icons.ellipsis}/> }
    if not circumstance.is_retired {
      <MenuItem on.click={router.push("/circumstances/{circumstance.id}/projects")}>
        "Tick projects"
      </MenuItem>
    }
    <MenuItem
      on.click={
        await Server.circumstances.set_retired(circumstance.id, not circumstance.is_retired)
      }
    >
      if circumstance.is_retired { "Bring back" } else { "Retire" }
    </MenuItem>
    if not is_in_use {
      <MenuItem on.click={@is_rewording = true}>"Reword"</MenuItem>
      <MenuItem on.click={delete()}>"Delete"</MenuItem>
    }
  </Menu>
  if @is_rewording {
    <RewordDialog circumstance={circumstance} on.close={@is_rewording = false}/>
  }
}

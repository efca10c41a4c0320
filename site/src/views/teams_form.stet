// Adds, renames and removes the teams that are billed.
import icons { Icon }
import unicode
import ../rules/flow { Name, max_name_length }
import ../state { change }
import ../typing { FormInput, Typing }
import ./inputs { NameInput }
import ./parts { TeamName }

pub view TeamsForm() {
  <div class="fields" tabindex="-1">
    for team, name in state.sheet.teams key team { <TeamRow team={team} name={name}/> }
    <NewTeamForm/>
    <small>"To give a team something to pay for, pick a stream or a reader on the map."</small>
  </div>
}

view TeamRow(team: Size, name: Str) {
  <div class="team-row">
    <TeamName team={team} name=""/>
    <NameInput
      aria-label="Name of {name}"
      text={name}
      on.rename={change(sheet => sheet.rename_team(team, value))}
    />
    // The next team moves up under the pointer, so a double click counts only once.
    <button
      class="ghost icon"
      aria-label="Remove {name}"
      on.click={if event.click_count < 2 { change(sheet => sheet.remove_team(team)) }}
    >
      <Icon name={icons.trash_2}/>
    </button>
  </div>
}

view NewTeamForm() {
  var typing = Typing()
  live typed = @typing.text else ""

  fn add() {
    name = Name.of(unicode.trim(@typed)) else return
    if change(sheet => sheet.add_team(name)) { @typing.clear() }
  }

  <form class="team-row" on.submit={add()}>
    <TeamName team={state.sheet.teams.size} name=""/>
    <FormInput
      typing={edit @typing}
      aria-label="New team"
      placeholder="New team"
      maxlength={max_name_length}
    />
    <button disabled={@typed.is_blank()}>"Add team"</button>
  </form>
}

// Fields that find members of the register as their names or numbers are typed.
import widgets/combobox { MultiSelect, Option, SearchableSelect }
import ../../src/register { Suggestion }

fn options_for(found: [Suggestion]) -> List<Option> {
  found.map(it => Option { value: it.number, label: it.label })
}

// Gives its form the member's number, under `name`.
pub view MemberSelect(label: Str, name: HtmlName) {
  var typed = ""
  live found = Server.register.suggest(@typed)

  <div class="field">
    <label for={name}>{label}</label>
    <SearchableSelect
      id={name}
      name={name}
      options={@found.map(it => options_for(it))}
      mode={:auto_highlight}
      no_options="Nobody on the register matches."
      not_an_option="Choose a member from the list."
      placeholder="Name or membership number"
      required
      data-never-store=""
      on.search={@typed = value}
    />
  </div>
}

// The numbers go in a var, since a form that read them wouldn't be sent while suggestions were
// loading. The server checks any that were pasted.
pub view SupportersField(edit numbers: List<Text>) {
  var typed = ""
  var chosen: List<Option> = []
  live found = Server.register.suggest(@typed)

  <div class="field">
    <label for="supporters">"Supporters"</label>
    <MultiSelect
      id="supporters"
      chosen={@chosen}
      options={@found.map(it => options_for(it))}
      allows_custom={true}
      data-never-store=""
      on.search={@typed = value}
      on.change={
        @chosen = value
        @numbers = value.map(it => it.value)
      }
    />
    <small class="muted">"Pick them by name, or paste their membership numbers."</small>
  </div>
}

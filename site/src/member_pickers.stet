// Fields that find members of the register as their names or numbers are typed.
import widgets/combobox { MultiSelect, Option, SearchableSelect }
import ../../src/member_search { Suggestion }
import ../../src/register

fn options_for(found: [Suggestion]) -> List<Option> {
  found.map(it => Option { value: it.number, label: it.label })
}

// Gives its form the member's number, under `name`.
pub view MemberSelect(label: Str, name: HtmlName) {
  var typed = ""
  live found = Server.register.suggest(@typed)

  <div class="field picker">
    <label for={name}>{label}</label>
    <SearchableSelect
      id={name}
      name={name}
      options={@found.map(it => options_for(it))}
      mode={if @found?.first()?.is_meant == true { :auto_highlight } else { :suggest }}
      no_options="Nobody on the register matches."
      not_an_option="Choose a member from the list."
      placeholder="Name or membership number"
      required
      data-never-store=""
      on.search={@typed = value}
    />
  </div>
}

const nobody = Option { value: "", label: "Nobody" }

// How someone asked to see the register, without typing anything.
type Browsing = by_click | by_arrow

// The numbers go in a var, since a form that read them wouldn't be sent while suggestions were
// loading. The server checks any that were pasted.
pub view SupportersField(edit numbers: List<Text>) {
  var typed = ""
  var chosen: List<Option> = []
  var browsing: Browsing? = none
  live found = Server.register.suggest(@typed)

  fn is_chosen(number: Str) -> Bool { @chosen.any(it => it.value == number) }

  // A MultiSelect always highlights its first option, and Enter picks that. So unless that member
  // was meant, an option that picks no member goes ahead of them.
  fn offered(suggested: [Suggestion]) -> List<Option> {
    first = suggested.first_where(it => not is_chosen(it.number)) else return []
    (entry, members) = (@typed.trim(), options_for(suggested))
    if entry.is_empty() and @browsing is none { return [] }
    if first.is_meant or (entry.is_empty() and @browsing == :by_arrow) { return members }
    is_new = not entry.is_empty() and not is_chosen(entry)
    [if is_new { Option { value: entry, label: entry } } else { nobody }].list() + members
  }

  <div class="field picker">
    <label for="supporters">"Supporters"</label>
    <MultiSelect
      id="supporters"
      chosen={@chosen}
      options={@found.map(it => offered(it))}
      allows_custom={true}
      data-never-store=""
      on.click={@browsing = :by_click}
      on.keydown={
        is_arrow = event.key is "ArrowDown" | "ArrowUp"
        @browsing = if is_arrow { @browsing else :by_arrow } else { none }
      }
      on.paste={@browsing = none}
      on.blur={@browsing = none}
      on.search={(@typed, @browsing) = (value, none)}
      on.change={
        (@chosen, @browsing) = (value.filter(it => it != nobody), none)
        @numbers = @chosen.map(it => it.value)
      }
    />
    <small class="muted">"Pick them by name, or paste their membership numbers."</small>
  </div>
}

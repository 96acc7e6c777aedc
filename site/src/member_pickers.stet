// Fields that find members of the register as their names or numbers are typed.
import widgets/combobox { MultiSelect, Option, SearchableSelect }
import ../../src/member_search { Suggestion }
import ../../src/register

fn options_for(found: [Suggestion]) -> List<Option> {
  found.map(it => Option { value: it.number, label: it.label })
}

// Gives its form the member's number, under `name`.
pub view MemberSelect(label: Str, name: HtmlName) {
  var typed = ""
  live found = Server.register.suggest(@typed)

  <div class="field picker">
    <label for={name}>{label}</label>
    <SearchableSelect
      id={name}
      name={name}
      options={@found.map(it => options_for(it))}
      mode={if @found?.first()?.is_meant == true { :auto_highlight } else { :suggest }}
      no_options="Nobody on the register matches."
      not_an_option="Choose a member from the list."
      placeholder="Name or membership number"
      required
      data-never-store=""
      on.search={@typed = value}
    />
  </div>
}

// ## Supporters
// A MultiSelect always highlights its first option, and Enter picks that. So a member only comes
// first if they were meant, and otherwise an option that picks no member goes ahead of them.

const nobody = Option { value: "", label: "Nobody" }

// What's in the field, apart from its chips.
type Entry = blank | means_a_member | already_chosen | other

// Whether someone has asked to see the register without typing anything, and how.
type Browsing = off | by_click | by_arrow

type Offer = no_list | members | nobody_then_members | entry_then_members

// With no list, Enter sends the form. An arrow moves to the first member. An entry that Enter keeps
// is checked by the server.
table offer_for(entry: Entry, browsing: Browsing) -> Offer {
  :blank          | :off      => :no_list
  :blank          | :by_arrow => :members
  :blank          | :by_click => :nobody_then_members
  :means_a_member | _         => :members
  :already_chosen | _         => :nobody_then_members
  :other          | _         => :entry_then_members
}

// The numbers go in a var, since a form that read them wouldn't be sent while suggestions were
// loading. The server checks any that were pasted.
pub view SupportersField(edit numbers: List<Text>) {
  var typed = ""
  var chosen: List<Option> = []
  var browsing = Browsing.off
  live found = Server.register.suggest(@typed)

  fn is_chosen(number: Str) -> Bool { @chosen.any(it => it.value == number) }

  fn entry_for(text: Str, first: Suggestion) -> Entry {
    if text.is_empty() { return :blank }
    if first.is_meant { return :means_a_member }
    if is_chosen(text) { :already_chosen } else { :other }
  }

  fn offered(suggested: [Suggestion]) -> List<Option> {
    // The MultiSelect leaves those who are chosen off its list.
    first = suggested.first_where(it => not is_chosen(it.number)) else return []
    (text, members) = (@typed.trim(), options_for(suggested))
    match offer_for(entry_for(text, first), @browsing) {
      :no_list => []
      :members => members
      :nobody_then_members => [nobody].list() + members
      :entry_then_members => [Option { value: text, label: text }].list() + members
    }
  }

  // A click or an arrow starts browsing. Anything else stops it, so that no list is left open for
  // Enter to pick from.
  fn stop_browsing() { @browsing = :off }

  // A list that a click opened stays as it is, for the arrows to move in.
  fn press(key: Str) {
    if key is not ("ArrowDown" | "ArrowUp") {
      stop_browsing()
    } else if @browsing == :off {
      @browsing = :by_arrow
    }
  }

  fn search(text: Text) {
    @typed = text
    stop_browsing()
  }

  fn choose(options: [Option]) {
    @chosen = options.filter(it => it != nobody)
    @numbers = @chosen.map(it => it.value)
    stop_browsing()
  }

  <div class="field picker">
    <label for="supporters">"Supporters"</label>
    <MultiSelect
      id="supporters"
      chosen={@chosen}
      options={@found.map(it => offered(it))}
      allows_custom={true}
      data-never-store=""
      on.click={@browsing = :by_click}
      on.keydown={press(event.key)}
      on.paste={stop_browsing()}
      on.blur={stop_browsing()}
      on.search={search(value)}
      on.change={choose(value)}
    />
    <small class="muted">"Pick them by name, or paste their membership numbers."</small>
  </div>
}

// The register of members, which the returning officer keeps.
import calls
import icons { Icon }
import extra/data_table { DataTable, FilterOption, Query }
import widgets/dialog
import ../../src/election
import ../../src/register { Listing }
import ../../src/rows { Name }
import ./import_dialog { ImportDialog }
import ./member_forms { MemberEditor, NewMemberDialog }
import ./shell { Shell }

fn query_of(search: Text, filter: Text, sort: Text, page: Int, page_size: Int) -> Query {
  Query { search, filter, sort, page, page_size }
}

view RegisterScreen(
  edit search: Text = "",
  edit filter: Text = "",
  edit sort: Text = "",
  edit page: Int = 1,
  edit page_size: Int = 25,
) at "/register" in Shell {
  live settings = await Server.election.current()

  // An awaited query may only use the screen's parameters, so it can't be given `@query`.
  live query = query_of(@search, @filter, @sort, @page, @page_size)
  live found = await Server.register.list(query_of(@search, @filter, @sort, @page, @page_size))

  live columns = [
    data_table.column("details.name", "Name", cell_class: "card-top"),
    data_table.column("number", "Number"),
    data_table.column(
      "details.branch",
      "Branch",
      options: @settings.branches.map(name => FilterOption { value: name, label: name }),
    ),
    data_table.column("details.phone", "Phone", sortable: false),
    data_table.actions_column("Actions", width: 96),
  ]
  live table = data_table.table(
    @found.rows,
    row => row.number,
    @columns,
    @query,
    default_sort: "details.name",
    server_total: @found.total,
    is_loading: @found.query != @query,
    on.query: (@search, @filter, @sort, @page, @page_size) = value.parts(),
  )
  var is_adding = false
  var is_importing = false

  <title>"Register"</title>
  <main class="flow">
    <header>
      <hgroup>
        <h1>"Register"</h1>
        <p>"Only these members can stand, or back someone who does."</p>
      </hgroup>
      if not @settings.branches.is_empty() {
        <button on.click={@is_adding = true}><Icon name={icons.plus}/>"Add a member"</button>
        <button class="primary" on.click={@is_importing = true}>
          <Icon name={icons.upload}/>"Import members"
        </button>
      }
    </header>
    if @settings.branches.is_empty() {
      <p class="empty">
        <span>
          "Each member belongs to a branch, so "
          <a href="/election">"list the branches"</a>
          " first."
        </span>
      </p>
    } else {
      <DataTable table={@table} label="Members" empty="Nobody is on the register yet.">
        view cell(row, field) {
          match field {
            "actions" => <MemberActions listing={row} branches={@settings.branches}/>
            else => "{@table.cell_text(row, field)}"
          }
        }
      </DataTable>
    }
    if @is_adding {
      <NewMemberDialog branches={@settings.branches} on.close={@is_adding = false}/>
    }
    if @is_importing { <ImportDialog on.close={@is_importing = false}/> }
  </main>
}

view MemberActions(listing: Listing, branches: [Name]) {
  live name = listing.details.name
  live decision = calls.deciding_on(listing)
  var is_editing = false

  <button
    class="ghost icon small"
    aria-label="Edit {@name}"
    data-tip="Edit"
    on.click={@is_editing = true}
  >
    <Icon name={icons.pencil}/>
  </button>
  <button
    class="ghost icon small"
    aria-label="Remove {@name}"
    data-tip="Remove"
    on.click={
      if await dialog.confirm(
        "Remove {@name} from the register?",
        accept: "Remove",
        is_destructive: true,
      ) {
        await Server.register.remove(@decision.seen)
      }
    }
  >
    <Icon name={icons.trash}/>
  </button>
  if @is_editing {
    <MemberEditor listing={listing} branches={branches} on.close={@is_editing = false}/>
  }
}

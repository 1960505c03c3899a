// A table of homes. Choosing one shows its ride on the map.
import fields
import extra/data_table
import ../map/homes { Swatch }
import ../map/map
import ../rules/survey { Verdict }
import ../state/inspector
import ../state/session
import ../town/trip { clock_time }

// `status` says why the home is listed. One with no route sorts after the longest ride.
pub data HomeRow { address: Text, status: Text, verdict: Verdict, seconds: Int }
pub HomeRow is fields.Fields

const no_route = 1_000_000

pub fn HomeRow.new(index: Int, status: Str) -> HomeRow {
  HomeRow {
    address: session.town.homes[index].address,
    status,
    verdict: session.verdicts[index],
    seconds: session.homes[index].seconds else no_route,
  }
}

pub view HomeTable(
  rows: List<HomeRow>,
  label: Str,
  status_label: Str,
  sort: Str,
  empty: Str = "",
  is_searchable: Bool = false,
) {
  live columns = [
    data_table.column("address", "Home"),
    data_table.column("status", status_label, width: 88),
    data_table.column("seconds", "Ride", width: 80, numeric: true, searchable: false),
  ]
  live table =
    data_table.table(rows, row => row.address, @columns, default_sort: sort, is_paged: false)

  if is_searchable {
    <data_table.Search table={@table} label="Search for an address"/>
  }
  <data_table.Table table={@table} label={label} empty={empty} cards={false} class="home-table">
    view cell(row, field) {
      match field {
        "address" => {
          <button
            class="plain address"
            aria-pressed={inspector.pinned_address == row.address}
            on.click={map.show_listed_home(row.address)}
          >
            <Swatch verdict={row.verdict}/>{row.address}
          </button>
        }
        "status" => "{row.status}"
        else => if row.seconds == no_route { "No route" } else { "{clock_time(row.seconds)}" }
      }
    }
  </data_table.Table>
}

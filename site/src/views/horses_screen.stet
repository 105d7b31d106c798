import fields
import extra/data_table { DataTable, column }
import ../rules/yard { Coat, Horse, HorseId, Kilos, Temperament, Yard }
import ../state
import ./form_parts { new_id }
import ./horse_form { HorseForm, suited_riders }
import ./list_screen { ListScreen, NameButton }
import ./portrait { Portrait }

data Row {
  id: HorseId,
  name: Text,
  coat: Coat,
  temperament: Temperament,
  limit: Kilos,
  allowance: Int,
  seven_day_limit: Int?,
  rest: Int,
  jumps: Text,
  day_off: Text,
  saddles: Text,
}

Row is fields.Fields

fn row_for(yard: Yard, id: HorseId, horse: Horse) -> Row {
  Row {
    id,
    name: horse.name,
    coat: horse.coat,
    temperament: horse.temperament,
    limit: horse.carrying_limit,
    allowance: horse.allowance,
    seven_day_limit: horse.seven_day_limit,
    rest: horse.rest_minutes,
    jumps: if horse.jumps { "Yes" } else { "No" },
    day_off: horse.day_off?.label else "None",
    saddles: yard.saddles_for(id).map(saddle => yard.saddles[saddle].name).join(", "),
  }
}

const columns = [
  column("name", "Horse"),
  column("temperament", "Temperament"),
  column("limit", "Carries"),
  column("allowance", "Allowance"),
  column("seven_day_limit", "Seven-day limit"),
  column("rest", "Rest"),
  column("jumps", "Jumps"),
  column("day_off", "Day off"),
  column("saddles", "Saddles", sortable: false, cell_class: "wrap"),
]

pub view HorsesScreen() {
  var editing: HorseId? = none

  live rows = state.yard.horses.map((id, horse) => row_for(state.yard, id, horse))
  live table = data_table.table(@rows, row => "{Int(row.id)}", columns, default_sort: "name")

  <ListScreen
    title="Horses"
    about="Who may ride each horse, what it can carry, and how much it may work."
    add_label="Add horse"
    on.add={@editing = HorseId(new_id())}
  >
    <DataTable table={@table} label="All horses" empty="There are no horses yet.">
      view cell(row, field) {
        match field {
          "name" => <NameButton name={row.name} on.open={@editing = row.id}>
            <Portrait coat={row.coat}/>
          </NameButton>
          "temperament" => "{row.temperament.label}: {suited_riders(row.temperament)}"
          "limit" => "{row.limit} kg"
          "allowance" => "{row.allowance} pts"
          "seven_day_limit" => if row.seven_day_limit is some(limit) {
            "{limit} pts"
          } else {
            "None"
          }
          "rest" => "{row.rest} min"
          "saddles" if row.saddles.is_empty() => <span class="badge warning">
            "No saddle fits yet"
          </span>
          else => "{@table.cell_text(row, field)}"
        }
      }
    </DataTable>
  </ListScreen>
  if @editing is some(id) { <HorseForm id={id} on.close={@editing = none}/> }
}

import avatar { Avatar }
import fields
import extra/data_table { DataTable, column }
import ../rules/yard { Kilos, Level, Rider, RiderId, Yard }
import ../state
import ./form_parts { new_id }
import ./list_screen { ListScreen, NameButton }
import ./rider_form { RiderForm }

data Row { id: RiderId, name: Text, level: Level, weight: Kilos, favourite: Text }
Row is fields.Fields

fn row_for(yard: Yard, id: RiderId, rider: Rider) -> Row {
  var row = Row { id, name: rider.name, level: rider.level, weight: rider.weight, favourite: "" }
  if rider.favourite is some(favourite) { row.favourite = yard.horses.get(favourite)?.name else "" }
  row
}

const columns = [
  column("name", "Rider"),
  column("level", "Level"),
  column("weight", "Weight"),
  column("favourite", "Favourite horse"),
]

pub view RidersScreen() {
  var editing: RiderId? = none

  live rows = state.yard.riders.map((id, rider) => row_for(state.yard, id, rider))
  live table = data_table.table(@rows, row => "{Int(row.id)}", columns, default_sort: "name")

  <ListScreen
    title="Riders"
    about="Weights are only for matching riders with horses, and are never printed."
    add_label="Add rider"
    on.add={@editing = RiderId(new_id())}
  >
    <DataTable table={@table} label="All riders" empty="There are no riders yet.">
      view cell(row, field) {
        match field {
          "name" => <NameButton name={row.name} on.open={@editing = row.id}>
            <Avatar name={row.name}/>
          </NameButton>
          "level" => "{row.level.label}"
          "weight" => "{row.weight} kg"
          else => "{@table.cell_text(row, field)}"
        }
      }
    </DataTable>
  </ListScreen>
  if @editing is some(id) { <RiderForm id={id} on.close={@editing = none}/> }
}

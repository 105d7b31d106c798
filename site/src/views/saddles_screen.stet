// A grid of which saddles fit which backs.
import fields
import extra/data_table { Column, column }
import ../rules/yard { Horse, HorseId, Kilos, SaddleId }
import ../state
import ../state/commands
import ./form_parts { new_id }
import ./list_screen { ListScreen, NameButton }
import ./saddle_form { SaddleForm }

data Row { id: SaddleId, name: Text, weight: Kilos, fits: List<HorseId> }
Row is fields.Fields

fn field_for(horse: HorseId) -> Text { "horse{Int(horse)}" }

fn columns_for(horses: [(HorseId, Horse)]) -> List<Column> {
  [column("name", "Saddle"), column("weight", "Weight")]
    + horses.map(((id, horse)) => column(field_for(id), horse.name, has_data: false))
}

pub view SaddlesScreen() {
  var editing: SaddleId? = none

  live rows = state.yard.saddles.map((id, saddle) => Row {
    id,
    name: saddle.name,
    weight: saddle.weight,
    fits: saddle.fits,
  })

  live columns = columns_for(state.horses_by_name)
  live table = data_table.table(@rows, row => "{Int(row.id)}", @columns, default_sort: "name")

  <ListScreen
    title="Saddles"
    about="Tick each back that a saddle fits. Its weight is added to the rider's."
    add_label="Add saddle"
    on.add={@editing = SaddleId(new_id())}
  >
    <data_table.DataTable
      table={@table}
      label="All saddles"
      empty="There are no saddles yet."
      cards={false}
      class="pin-first"
    >
      view cell(row, field) {
        match field {
          "name" => <NameButton name={row.name} on.open={@editing = row.id}/>
          "weight" => "{row.weight} kg"
          else => <FitBox saddle={row} field={field}/>
        }
      }
    </data_table.DataTable>
  </ListScreen>
  if @editing is some(id) { <SaddleForm id={id} on.close={@editing = none}/> }
}

view FitBox(saddle: Row, field: Str) {
  (id, horse) = state.horses_by_name.first_where(entry => field_for(entry.0) == field) else return

  <input
    type="checkbox"
    aria-label="{saddle.name} fits {horse.name}"
    checked={saddle.fits.has(id)}
    on.change={commands.set_fit(saddle.id, id, checked)}
  />
}

import ../rules/yard { HorseId, Name, Saddle, SaddleId, Weight }
import ../state
import ../state/commands
import ./form_parts { FormButtons, FormDialog, NamePicker, check_unchanged, unused_name }

// Edits the saddle that has this id, or adds it if there's none.
pub view SaddleForm(id: SaddleId, on.close) {
  var saved: Saddle? = state.yard.saddles.get(id)
  var horses = (@saved?.fits else []).map(horse => Int(horse))

  fn save(name: Name, weight: Weight) {
    check_unchanged(@saved, () => state.yard.saddles.get(id))
    others = state.yard.saddles.filter((other, _) => other != id)
    saddle = Saddle {
      name: unused_name(name, others.map((_, other) => other.name)),
      weight,
      fits: @horses.map(horse => HorseId(horse)),
    }

    commands.put_saddle(id, saddle)
    on.close()
  }

  fn remove() {
    commands.remove_saddle(id)
    on.close()
  }

  <FormDialog
    title={if @saved is none { "New saddle" } else { "Edit saddle" }}
    on.close={on.close()}
  >
    // allow(unchecked-edit): `save` refuses if the record has changed since the form opened.
    <form on.submit={save(form)}>
      <div class="pair">
        <label>"Name" <input name="name" value={@saved?.name else ""} autocomplete="off"/></label>
        <label>
          "Weight (kg)"
          <input name="weight" inputmode="decimal" value={@saved?.weight}/>
          <small>"With its girth and stirrups"</small>
        </label>
      </div>
      <NamePicker
        label="Horses that it fits"
        names={state.yard.horses.map((key, horse) => (Int(key), horse.name))}
        picked={edit @horses}
      />
      <FormButtons can_remove={@saved is not none} on.remove={remove()} on.cancel={on.close()}/>
    </form>
  </FormDialog>
}

import ../rules/yard { Level, Rider, RiderId }
import ../state
import ../state/commands
import ./form_parts { FormButtons, FormDialog, check_unchanged, unused_name }

// Edits the rider who has this id, or adds them if there's none.
pub view RiderForm(id: RiderId, on.close) {
  var saved: Rider? = state.yard.riders.get(id)

  fn save(rider: Rider) {
    check_unchanged(@saved, () => state.yard.riders.get(id))
    others = state.yard.riders.filter((other, _) => other != id)
    name = unused_name(rider.name, others.map((_, other) => other.name))
    commands.put_rider(id, Rider { ..rider, name })
    on.close()
  }

  fn remove() {
    commands.remove_rider(id)
    on.close()
  }

  <FormDialog title={if @saved is none { "New rider" } else { "Edit rider" }} on.close={on.close()}>
    // allow(unchecked-edit): `save` refuses if the record has changed since the form opened.
    <form on.submit={save(form)}>
      <label>"Name" <input name="name" value={@saved?.name else ""} autocomplete="off"/></label>
      <div class="pair">
        <label>
          "Weight (kg)"
          <input name="weight" inputmode="decimal" value={@saved?.weight} autocomplete="off"/>
          <small>"In riding clothes"</small>
        </label>
        <label>
          "Level"
          <select name="level" value={@saved?.level else :beginner}>
            for level in Level.all { <option value={level.name}>{level.label}</option> }
          </select>
        </label>
      </div>
      <label>
        "Favourite horse"
        <select name="favourite" value={@saved?.favourite}>
          <option value="">"None"</option>
          for (horse_id, horse) in state.horses_by_name key horse_id {
            <option value="{Int(horse_id)}">{horse.name}</option>
          }
        </select>
        <small>"It's offered first, whenever the rules allow it."</small>
      </label>
      <FormButtons can_remove={@saved is not none} on.remove={remove()} on.cancel={on.close()}/>
    </form>
  </FormDialog>
}

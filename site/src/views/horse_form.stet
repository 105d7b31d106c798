import ../rules/yard { Coat, Horse, HorseId, SaddleId, Temperament, Weekday }
import ../state
import ../state/commands
import ./form_parts { FormButtons, FormDialog, NamePicker, check_unchanged, unused_name }

// Edits the horse that has this id, or adds it if there's none.
pub view HorseForm(id: HorseId, on.close) {
  var saved: Horse? = state.yard.horses.get(id)
  var saved_saddles = state.yard.saddles_for(id)
  var saddles = @saved_saddles.map(saddle => Int(saddle))

  fn save(horse: Horse) {
    check_unchanged(@saved, () => state.yard.horses.get(id))
    check_unchanged(@saved_saddles, () => state.yard.saddles_for(id))
    others = state.yard.horses.filter((other, _) => other != id)
    name = unused_name(horse.name, others.map((_, other) => other.name))
    commands.put_horse(id, Horse { ..horse, name }, @saddles.map(saddle => SaddleId(saddle)))
    on.close()
  }

  fn remove() {
    commands.remove_horse(id)
    on.close()
  }

  <FormDialog title={if @saved is none { "New horse" } else { "Edit horse" }} on.close={on.close()}>
    // allow(unchecked-edit): `save` refuses if the record has changed since the form opened.
    <form on.submit={save(form)}>
      <Character saved={@saved}/>
      <Limits saved={@saved}/>
      <NamePicker
        label="Saddles that fit"
        names={state.yard.saddles.map((key, saddle) => (Int(key), saddle.name))}
        picked={edit @saddles}
      />
      <FormButtons can_remove={@saved is not none} on.remove={remove()} on.cancel={on.close()}/>
    </form>
  </FormDialog>
}

view Character(saved: Horse?) {
  <div class="pair">
    <label>"Name" <input name="name" value={saved?.name else ""} autocomplete="off"/></label>
    <label>
      "Coat"
      <select name="coat" value={saved?.coat else :bay}>
        for coat in Coat.all { <option value={coat.name}>{coat.label}</option> }
      </select>
    </label>
  </div>

  // This has no default, since a guess could put a beginner on a sharp horse.
  <label>
    "Temperament"
    <select name="temperament" value={saved?.temperament} required>
      <option value="">"Choose one"</option>
      for temperament in Temperament.all {
        <option value={temperament.name}>
          "{temperament.label}: {suited_riders(temperament)}"
        </option>
      }
    </select>
  </label>
}

pub fn suited_riders(temperament: Temperament) -> Text {
  match temperament.needs {
    :beginner => "any rider"
    :novice | :intermediate => "{temperament.needs.name} and up"
    :advanced => "advanced only"
  }
}

view Limits(saved: Horse?) {
  <div class="pair">
    <label>
      "Carrying limit (kg)"
      <input name="carrying_limit" inputmode="decimal" value={saved?.carrying_limit}/>
      <small>"Rider and saddle together"</small>
    </label>
    <label>
      "Daily allowance (points)"
      <input name="allowance" inputmode="numeric" value={saved?.allowance else 360}/>
      <small>"An hour's walk is 60, and an hour's jumping 240"</small>
    </label>
  </div>
  <label>
    "Seven-day limit"
    <input name="seven_day_limit" inputmode="numeric" value={saved?.seven_day_limit}/>
    <small>"Points in any seven days in a row. Leave it blank for no limit."</small>
  </label>
  <div class="pair">
    <label>
      "Minutes' rest after a lesson"
      <input name="rest_minutes" inputmode="numeric" value={saved?.rest_minutes else 30}/>
    </label>
    <label>
      "Weekly day off"
      <select name="day_off" value={saved?.day_off}>
        <option value="">"None"</option>
        for day in Weekday.all { <option value={day.name}>{day.label}</option> }
      </select>
    </label>
  </div>
  <label><input name="jumps" type="checkbox" checked={saved?.jumps else false}/> "Can jump"</label>
}

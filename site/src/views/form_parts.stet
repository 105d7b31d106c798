// What the forms for lessons, horses, riders and saddles have in common.
import calls
import locale
import text_search
import unicode
import widgets/combobox { MultiSelect, Option }
import widgets/dialog
import ../rules/yard { Name }
import ../state/store

// A new record gets its id when its form opens, so saving twice can't add it twice. The id is
// random, so that two tabs don't pick the same one.
pub fn new_id() -> Int { Random.below(1 << 48) }

// The yard list goes by names, so two of a kind can't share one.
pub fn unused_name(typed: Name, taken: [Name]) -> Name {
  name = Name.of(unicode.trim(typed)) else fail calls.invalid("Enter a name.", field: "name")
  if taken.any(other => name_key(other) == name_key(name)) {
    fail calls.invalid(
      "That name is taken, and the yard couldn't tell the two apart.",
      field: "name",
    )
  }

  name
}

// A run of white space is drawn as one space.
fn name_key(name: Str) -> Text { unicode.name_key(unicode.words(name).join(" ")) }

// Without this, a form that was left open could put back a weight that another tab has corrected.
pub fn check_unchanged<T: Equal>(when_opened: T, read_now: fn() -> T) {
  store.catch_up()
  if read_now() != when_opened {
    fail calls.invalid("Another tab has changed this. Cancel, and open it again.")
  }
}

// A stray click outside doesn't close this, and so can't lose what has been typed.
pub view FormDialog(title: Str, on.close, children: view()) {
  <dialog.AlertDialog aria-label={title} on.close={on.close()}>
    <h2>{title}</h2>
    children()
  </dialog.AlertDialog>
}

pub view FormButtons(can_remove: Bool, on.remove, on.cancel) {
  <footer>
    if can_remove {
      <button type="button" class="ghost danger" on.click={on.remove()}>"Remove"</button>
    }
    <button type="button" class="end" on.click={on.cancel()}>"Cancel"</button>
    <button class="primary">"Save"</button>
  </footer>
}

// A field in which several riders, horses or saddles are picked by name. Each Int is an id.
pub view NamePicker(label: Str, names: [(Int, Name)], edit picked: List<Int>) {
  var search = ""

  live options = sorted_by_label(names.map(((id, name)) => Option { value: "{id}", label: name }))

  <div class="picker">
    <label for="picked-names">{label}</label>
    <MultiSelect
      id="picked-names"
      placeholder="Add…"
      chosen={@picked.filter_map(id => @options.first_where(option => option.value == "{id}"))}
      options={@options.filter(option => text_search.contains(option.label, @search))}
      on.search={@search = value}
      on.change={@picked = value.filter_map(option => option.value.to_int())}
    />
  </div>
}

fn sorted_by_label(take options: List<Option>) -> List<Option> {
  locale.sort_by(edit options, option => option.label)
  options
}

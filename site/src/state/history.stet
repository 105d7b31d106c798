// Undo and Redo.
import time { Date }
import extra/undo
import ../rules/school { School }
import ./calendar
import ./store

// The day that was on show for the latest change that hasn't been undone.
var changed_on = calendar.date

type Snapshot { school: School, changed_on: Date }

var steps = undo.History<Snapshot>.new(max_steps: 50)

pub live can_undo = @steps.can_undo()
pub live can_redo = @steps.can_redo()

// Adds a step for a change that has just been made.
pub fn record(take before: School) {
  @steps.record(Snapshot { school: before, changed_on: @changed_on })
  @changed_on = calendar.date
}

pub fn clear() { @steps.clear() }

pub type Direction = back | forward

// Undoes or redoes one change, and goes to its day so that it doesn't happen unseen.
pub fn step(direction: Direction) {
  store.catch_up()
  var restored = Snapshot { school: store.school, changed_on: @changed_on }
  has_moved = match direction {
    :back => @steps.undo(edit restored)
    :forward => @steps.redo(edit restored)
  }

  if not has_moved { return }
  store.save(it => it = copy restored.school)
  calendar.show_day(if direction == :back { @changed_on } else { restored.changed_on })
  @changed_on = restored.changed_on
}

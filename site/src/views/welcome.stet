// The notice above every screen, for a school that's new or is the sample.
import widgets/dialog
import ../rules/school { School }
import ../state
import ../state/commands
import ../state/store

pub view Welcome() {
  // Marking a horse lame offers replacements only for its unfinished rides.
  live horse_to_try =
    state.horses_by_name.first_where(entry => state.board.rides.any(ride => ride.horse == entry.0))

  if store.school.is_sample {
    <aside class="row">
      <span>
        <b>"This is a sample school. "</b>
        "On the board, choose any rider"
        if @horse_to_try is some((_, horse)) { ", or try marking {horse.name} lame." } else { "." }
      </span>
      <button class="link end" on.click={start_afresh()}>"Start my own school"</button>
    </aside>
  } else if state.yard.horses.is_empty()
      or state.yard.saddles.is_empty()
      or state.yard.riders.is_empty() {
    <aside class="row">
      <b>"To begin, use the tabs above to add your horses, saddles and riders."</b>
      <Tally count={state.yard.horses.size} noun="horse"/>
      <Tally count={state.yard.saddles.size} noun="saddle"/>
      <Tally count={state.yard.riders.size} noun="rider"/>
    </aside>
  }
}

view Tally(count: Int, noun: Str) {
  <span class="status" class.success={count > 0}>{count.with_noun(noun, "{noun}s")}</span>
}

pub action start_afresh() {
  skip if running

  is_sure = await dialog.confirm(
    "Start with an empty school?",
    detail: "This removes every horse, rider, saddle and lesson.",
    accept: "Remove them all",
    is_destructive: true,
  )

  if is_sure { commands.replace_school(School()) }
}

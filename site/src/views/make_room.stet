// The row of the Backups dialog that forgets old days.
import time { Date }
import ../rules/old_days { DaysToKeep, old_days, spared_days }
import ../state/calendar
import ../state/commands
import ../state/store

pub view MakeRoom() {
  // This is text, so that an entry which isn't allowed stays in the field beside its message.
  var typed = "28"

  live keep = read_days(@typed)
  live days = @keep.map(keep => old_days(store.school, calendar.today, keep)) else Set<Date>()
  live spared = @keep.map(keep => spared_days(store.school, calendar.today, keep).size) else 0

  fn forget() { commands.forget_old_days(@keep else return, @days) }

  <li>
    <div class="about">
      "Make room"<small>"Forget the lessons from before the days that you keep."</small>
    </div>
    <div class="choice">
      <label>
        "Days to keep"
        <input
          inputmode="numeric"
          autocomplete="off"
          aria-invalid={@keep is none}
          aria-describedby="days-to-keep-note"
          value={edit @typed}
        />
      </label>
      <button disabled={@days.is_empty()} on.click={forget()}>
        "Forget {@days.size.with_noun("day", "days")}"
      </button>
    </div>
    <p id="days-to-keep-note" class="note" aria-live="polite">
      if @keep is none {
        <span class="danger">"Enter a whole number from 0 to 365."</span>
      } else if @spared > 0 {
        "{@spared.with_noun("older day stays", "older days stay")} too, since "
        if @spared == 1 { "its" } else { "their" }
        " work still counts toward a horse's seven-day limit."
      }
    </p>
  </li>
}

fn read_days(typed: Str) -> DaysToKeep? { DaysToKeep.of(try typed.trim().to_int()) }

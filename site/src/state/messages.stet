// What the page says after a change.
import locale
import time { Date }
import widgets/toasts
import ../rules/losses { Loss }
import ../rules/yard { RiderId, Yard }

pub fn warn_of_losses(losses: [Loss], yard: Yard) {
  var days_of = Map<RiderId, Set<Date>>()
  for loss in losses { days_of.get_or_insert(loss.rider, Set()).add(loss.date) }

  sentences = days_of.map((rider, days) => {
    names = days.map(
      day => "{locale.date(day, style: :weekday)} {locale.date(day, style: :month_and_day)}"
    )
    "{yard.riders[rider].name} will need another horse on {locale.list(names)}."
  })

  // A long list takes longer to read.
  toasts.show(sentences.join(" "), kind: :warning, duration: 10s + 1s * losses.size)
}

pub fn warn_that_the_board_changed() {
  toasts.show("The board has changed, and that's no longer possible.", kind: :warning)
}

pub fn warn_that_the_old_days_changed() {
  toasts.show("The old days have changed, so nothing was forgotten.", kind: :warning)
}

// The dialog for a ride that has been ridden, and so has no horse to choose.
import ../rules/day { Day, Ride }
import ../state/commands
import ./modal { Modal }

pub view RiddenRide(day: Day, ride: Ride, on.close) {
  fn did_not_ride() {
    commands.did_not_ride(ride.seat.lesson, ride.horse)
    on.close()
  }

  lesson = day.lesson(ride)
  horse = day.horse_name(ride.horse)

  <Modal
    title="{day.rider_name(ride.seat.rider)} rode {horse}"
    subtitle="{lesson.title}, {lesson.hours()} · in the {day.saddle_name(ride.saddle)}"
    on.close={on.close()}
  >
    <p>
      "The lesson is over, so its {lesson.points()} points count toward {horse}'s day. If this ride didn't happen, you can take back the points and the rest."
    </p>
    <footer>
      <button on.click={did_not_ride()}>"Didn't ride"</button>
      <button class="primary" on.click={on.close()}>"Done"</button>
    </footer>
  </Modal>
}

// What the yard has to saddle, and when.
import ./board { Board }
import ./day { Day, Ride }
import ./lesson { LessonId, clock }
import ./safety { saddling_minutes }

// A saddle that's wanted again this soon goes straight to the next horse.
const handover_minutes = 30

// The work for one lesson. `waiting` names the riders who have no horse yet.
pub data Round {
  key lesson: LessonId,
  saddle_at: Text,
  heading: Text,
  jobs: List<Job>,
  waiting: List<Text>,
}

// The printed list is drawn from these alone, and they have nowhere to put a weight.
pub data Job { horse: Text, saddle: Text, rider: Text, source: Text, afterwards: Text }

pub fn yard_list(board: Board) -> List<Round> {
  board.day.timetable().map(id => round_for(board, id))
}

fn round_for(board: Board, id: LessonId) -> Round {
  lesson = board.day.lessons[id]
  waiting = board.waiting().filter(seat => seat.lesson == id)
  Round {
    lesson: id,
    saddle_at: clock(lesson.start - saddling_minutes),
    heading: "{lesson.title}, {lesson.hours()} · {lesson.activity.label}",
    jobs: board.rides
      .filter(ride => ride.seat.lesson == id)
      .map(ride => job_for(board.day, board.rides, ride)),
    waiting: waiting.map(seat => "{board.day.yard.riders[seat.rider].name}"),
  }
}

fn job_for(day: Day, rides: [Ride], ride: Ride) -> Job {
  start = day.lesson(ride).start
  uses =
    rides.filter(other => other.saddle == ride.saddle).sorted_by(other => day.lesson(other).start)
  Job {
    horse: day.horse(ride).name,
    saddle: day.saddle(ride).name,
    rider: day.rider(ride).name,
    source: source(day, ride, uses.last_where(other => day.lesson(other).start < start))
      else "Tack room",
    afterwards: next_step(day, ride, uses.first_where(other => day.lesson(other).start > start))
      else "Put it away",
  }
}

fn source(day: Day, ride: Ride, last_use: Ride?) -> Text? {
  last = try last_use
  match try handover(day, last, ride) {
    :stays_on => "Already on"
    :changes_backs => "Off {day.horse(last).name} at {clock(day.lesson(last).end())}"
  }
}

fn next_step(day: Day, ride: Ride, next_use: Ride?) -> Text? {
  next = try next_use
  match try handover(day, ride, next) {
    :stays_on => "Leave it on"
    :changes_backs => "Take it to {day.horse(next).name}"
  }
}

type Handover = stays_on | changes_backs

// Returns none if the saddle goes back to the tack room between these two uses.
fn handover(day: Day, first: Ride, second: Ride) -> Handover? {
  gap = day.lesson(first).gap_to(day.lesson(second))
  if first.horse == second.horse and gap <= saddling_minutes { return :stays_on }
  if first.horse != second.horse and gap <= handover_minutes { return :changes_backs }
  none
}

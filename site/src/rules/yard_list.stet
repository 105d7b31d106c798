// What the yard has to saddle, and when.
import fields
import time { Date }
import ./board { Board }
import ./day { Ride, Seat }
import ./lesson { Lesson, LessonId, clock }
import ./record { Record }
import ./safety { saddling_minutes }
import ./yard { Horse, HorseId, Name, RiderId, Saddle, SaddleId, Yard }

// A saddle that's wanted again this soon goes straight to the next horse.
const handover_minutes = 30

pub const from_tack_room = "Tack room"
pub const to_tack_room = "Put it away"

// The work for one lesson. `waiting` names the riders who have no horse yet.
pub data Round {
  key lesson: LessonId,
  saddle_at: Text,
  heading: Text,
  jobs: List<Job>,
  waiting: List<Text>,
}

pub data Job { horse: Text, saddle: Text, rider: Text, source: Text, afterwards: Text }
pub Job is fields.Fields

// All that's printed. The view that draws it is given nothing else.
pub data Sheet { date: Date, lame: List<Text>, rounds: List<Round> }

pub fn sheet_for(board: Board) -> Sheet {
  claim result.date == board.day.date and result.rounds == yard_list(board)
  claim every name: Text {
    result.lame.has(name) == any id, horse in board.day.yard.horses {
      horse.name == name and board.day.yard.is_lame(id, board.day.date)
    }
  }

  day = board.day

  // Leaving the riders out lets the prover see that no weight can reach the names.
  stables = Yard { horses: day.yard.horses, lame_spells: day.yard.lame_spells }
  Sheet { date: day.date, lame: lame_names(stables, day.date), rounds: yard_list(board) }
}

fn lame_names(yard: Yard, date: Date) -> List<Text> {
  yard.horses.filter((id, _) => yard.is_lame(id, date)).map((_, horse) => "{horse.name}")
}

// The round has one line for each of its lesson's rides and no other, ten minutes before it starts.
spec fn agrees_with(board: Board, round: Round) -> Bool {
  day = board.day
  lesson = day.lessons.get(round.lesson) else return false
  rides = board.all_rides().filter(ride => ride.seat.lesson == round.lesson)
  round.saddle_at == clock(lesson.start - 10)
    and round.jobs.size == rides.size
    and every at, job in round.jobs {
      job.horse == day.horse_name(rides[at].horse)
        and job.saddle == day.saddle_name(rides[at].saddle)
        and job.rider == day.rider_name(rides[at].seat.rider)
    }
}

pub fn yard_list(board: Board) -> List<Round> {
  spec lessons = board.day.lessons
  claim is_permutation(result.map(round => round.lesson), lessons.keys())
  claim every round in result { agrees_with(board, round) }
  claim every at in 1..result.size {
    lessons[result[at - 1].lesson].start <= lessons[result[at].lesson].start
  }

  roster = roster_of(board)
  prove every id: HorseId { roster.horse_name(id) == board.day.horse_name(id) }
  prove every id: RiderId { roster.rider_name(id) == board.day.rider_name(id) }
  prove every id: SaddleId { roster.saddle_name(id) == board.day.saddle_name(id) }
  rounds(roster)
}

// If two boards differ only in what the riders weigh, their lists and sheets are the same.
pub proof fn weights_stay_off_the_list(a: Board, b: Board) {
  require a.rides == b.rides and identical(a.day.lessons, b.day.lessons)
  require identical(a.day.record, b.day.record)
  require identical(a.day.yard.horses, b.day.yard.horses)
  require identical(a.day.yard.saddles, b.day.yard.saddles)
  require a.day.yard.riders.keys() == b.day.yard.riders.keys()
  require every id, rider in a.day.yard.riders { b.day.yard.riders.get(id)?.name == rider.name }
  claim yard_list(a) == yard_list(b)
  claim if a.day.date == b.day.date and a.day.yard.lame_spells == b.day.yard.lame_spells {
    if sheet_for(a) returns first and sheet_for(b) returns second { first == second }
  }
}

// The list is made from this alone, and all that it has of a rider is a name.
type Roster {
  lessons: Map<LessonId, Lesson>,
  record: Record,
  rides: List<Ride>,
  horses: Map<HorseId, Horse>,
  saddles: Map<SaddleId, Saddle>,
  names: List<(RiderId, Name)>,
}

fn roster_of(board: Board) -> Roster {
  claim every entry in result.names { board.day.yard.riders.get(entry.0)?.name == entry.1 }
  claim every id, _ in board.day.yard.riders { result.names.any(entry => entry.0 == id) }

  yard = board.day.yard
  Roster {
    lessons: board.day.lessons,
    record: board.day.record,
    rides: board.all_rides(),
    horses: yard.horses,
    saddles: yard.saddles,
    names: yard.riders.map((id, rider) => (id, rider.name)),
  }
}

fn Roster.lesson(self, ride: Ride) -> read Lesson { @lessons[ride.seat.lesson] }

fn Roster.name_of(self, rider: RiderId) -> Text? {
  (try @names.first_where(entry => entry.0 == rider)).1
}

fn Roster.horse_name(self, id: HorseId) -> Name {
  @horses.get(id)?.name else @record.removed.horse(id)
}

fn Roster.rider_name(self, id: RiderId) -> Text { @name_of(id) else @record.removed.rider(id) }

fn Roster.saddle_name(self, id: SaddleId) -> Name {
  @saddles.get(id)?.name else @record.removed.saddle(id)
}

fn rounds(roster: Roster) -> List<Round> {
  roster.lessons.keys().sorted_by(id => roster.lessons[id].start).map(id => roster.round_for(id))
}

fn Roster.round_for(self, id: LessonId) -> Round {
  lesson = @lessons[id]
  rides = @rides.filter(ride => ride.seat.lesson == id)
  waiting = lesson.riders
    .filter(rider => rides.all(ride => ride.seat.rider != rider))
    .filter(rider => @record.wants_horse(Seat { lesson: id, rider }, lesson))
  Round {
    lesson: id,
    saddle_at: clock(lesson.start - saddling_minutes),
    heading: "{lesson.title}, {lesson.hours()} · {lesson.activity.label}",
    jobs: rides.map(ride => @job_for(ride)),
    waiting: waiting.filter_map(rider => @name_of(rider)),
  }
}

fn Roster.job_for(self, ride: Ride) -> Job {
  Job {
    horse: @horse_name(ride.horse),
    saddle: @saddle_name(ride.saddle),
    rider: @rider_name(ride.seat.rider),
    source: @source(ride) else from_tack_room,
    afterwards: @next_step(ride) else to_tack_room,
  }
}

fn Roster.uses_of(self, saddle: SaddleId) -> List<Ride> {
  @rides.filter(ride => ride.saddle == saddle).sorted_by(ride => @lesson(ride).start)
}

fn Roster.source(self, ride: Ride) -> Text? {
  last = try @uses_of(ride.saddle).last_where(other => @lesson(other).start < @lesson(ride).start)
  match try @handover(last, ride) {
    :stays_on => "Already on"
    :changes_backs => "Off {@horse_name(last.horse)} at {clock(@lesson(last).end())}"
  }
}

fn Roster.next_step(self, ride: Ride) -> Text? {
  next = try @uses_of(ride.saddle).first_where(other => @lesson(other).start > @lesson(ride).start)
  match try @handover(ride, next) {
    :stays_on => "Leave it on"
    :changes_backs => "Take it to {@horse_name(next.horse)}"
  }
}

type Handover = stays_on | changes_backs

// Returns none if the saddle goes back to the tack room between these two uses.
fn Roster.handover(self, first: Ride, second: Ride) -> Handover? {
  gap = @lesson(first).gap_to(@lesson(second))
  if first.horse == second.horse and gap <= saddling_minutes { return :stays_on }
  if first.horse != second.horse and gap <= handover_minutes { return :changes_backs }
  none
}

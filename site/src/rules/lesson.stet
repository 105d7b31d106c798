// A lesson, its times, and the work that it asks of a horse.
import ./yard { Name, RiderId }

pub type LessonId = distinct Int

// Times of day are counted in minutes since midnight.
pub type Start = Int where 5 * 60 <= it <= 21 * 60, "A lesson starts between 05:00 and 21:00."
pub type Length = Int where 10 <= it <= 180, "A lesson lasts from 10 to 180 minutes."

pub table Activity | label: Str | points_a_minute: Int {
  walking          | "Walking"  | 1
  flatwork         | "Flatwork" | 2
  poles            | "Poles"    | 3
  jumping          | "Jumping"  | 4
}

pub data Lesson {
  title: Name,
  start: Start,
  minutes: Length,
  activity: Activity,
  riders: List<RiderId>,
}

pub fn Lesson.end(self) -> Int { @start + @minutes }

pub type Phase = to_come | under_way | over

pub fn Lesson.phase_at(self, minute: Int) -> Phase {
  if minute < @start { :to_come } else if minute < @end() { :under_way } else { :over }
}

// Returns how much of a horse's daily allowance the lesson uses.
pub fn Lesson.points(self) -> Int {
  claim result > 0

  @minutes * @activity.points_a_minute
}

pub proof fn jumping_uses_more_than_walking(jump: Lesson, walk: Lesson) {
  require jump.activity == :jumping and walk.activity == :walking and jump.minutes >= walk.minutes
  claim jump.points() > walk.points()
}

// Returns the minutes between the two lessons, which is negative if they overlap.
pub fn Lesson.gap_to(self, other: Lesson) -> Int { max(other.start - @end(), @start - other.end()) }

pub fn clock(minute: Int) -> Text { "{(minute / 60).zero_pad(2)}:{(minute % 60).zero_pad(2)}" }

pub fn Lesson.hours(self) -> Text { "{clock(@start)}–{clock(@end())}" }

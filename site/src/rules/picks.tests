// Generated rides for the small yard. With so few of everything, they often compete.
import ./day { Ride }
import ./lesson { LessonId }
import ./small_yard { ride }
import ./yard { HorseId, RiderId, SaddleId }

pub type Pick = Int where 1 <= it <= 3
pub type WidePick = Int where 1 <= it <= 4

// Each of these is a lesson, a rider, a horse and a saddle.
pub type Picks = (Pick, Pick, Pick, Pick)
pub type WidePicks = (WidePick, WidePick, WidePick, WidePick)

pub fn picked(picks: WidePicks) -> Ride {
  ride(LessonId(picks.0), RiderId(picks.1), HorseId(picks.2), SaddleId(picks.3))
}

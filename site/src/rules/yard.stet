// The horses, riders and saddles of a riding school. These last from one day to the next.
import time { Date }

pub type HorseId = distinct Int
pub type RiderId = distinct Int
pub type SaddleId = distinct Int

pub type Name = Text where not it.is_blank(), "Enter a name."

pub type Kilos = Decimal(1)
pub type Weight = Kilos where 0.1 <= it <= 300.0, "Enter a weight from 0.1 to 300 kg."

// A day's work is counted in points. A minute of walking is one point.
pub type Allowance = Int where 1 <= it <= 5000, "Enter from 1 to 5000 points."

// The most work that a horse may do in any seven days in a row.
pub type SevenDayLimit = Int
  where 1 <= it <= 35_000, "Enter from 1 to 35,000 points, or leave it blank."

// The longest rest has to fit in the night. See `a_rest_ends_before_the_next_day`.
pub type RestMinutes = Int where 0 <= it <= 240, "Enter from 0 to 240 minutes."

pub table Level | label: Str     | rank: Int {
  beginner      | "Beginner"     | 1
  novice        | "Novice"       | 2
  intermediate  | "Intermediate" | 3
  advanced      | "Advanced"     | 4
}

// A horse's temperament decides the lowest level of rider that it can be given.
pub table Temperament | label: Str | needs: Level {
  steady              | "Steady"   | :beginner
  willing             | "Willing"  | :novice
  forward             | "Forward"  | :intermediate
  sharp               | "Sharp"    | :advanced
}

pub table Coat | label: Str {
  bay          | "Bay"
  black        | "Black"
  chestnut     | "Chestnut"
  dun          | "Dun"
  grey         | "Grey"
  palomino     | "Palomino"
  piebald      | "Piebald"
  roan         | "Roan"
}

pub table Weekday | label: Str {
  monday          | "Monday"
  tuesday         | "Tuesday"
  wednesday       | "Wednesday"
  thursday        | "Thursday"
  friday          | "Friday"
  saturday        | "Saturday"
  sunday          | "Sunday"
}

pub fn weekday_of(date: Date) -> Weekday { Weekday.all[date.weekday() - 1] }

pub data Horse {
  name: Name,
  coat: Coat,
  temperament: Temperament,
  carrying_limit: Weight,  // This is for the rider and the saddle together.
  allowance: Allowance,
  rest_minutes: RestMinutes,  // It gets this long after each lesson.
  jumps: Bool,
  day_off: Weekday? = none,
  seven_day_limit: SevenDayLimit? = none,
}

pub data Rider { name: Name, weight: Weight, level: Level, favourite: HorseId? = none }

pub data Saddle { name: Name, weight: Weight, fits: List<HorseId> }

// A stretch of days on which a horse is lame. It has no end until the horse is marked sound.
pub data LameSpell { horse: HorseId, from: Date, sound_on: Date? = none }

fn LameSpell.covers(self, horse: HorseId, date: Date) -> Bool {
  has_ended = @sound_on is some(end) and end <= date
  @horse == horse and @from <= date and not has_ended
}

pub data Yard {
  horses: Map<HorseId, Horse> = Map(),
  riders: Map<RiderId, Rider> = Map(),
  saddles: Map<SaddleId, Saddle> = Map(),
  lame_spells: List<LameSpell> = [],
}

pub fn Yard.is_lame(self, horse: HorseId, date: Date) -> Bool {
  @lame_spells.any(spell => spell.covers(horse, date))
}

pub fn Yard.has_seven_day_limit(self, horse: HorseId) -> Bool {
  @horses.get(horse)?.seven_day_limit is not none
}

// The two yards differ in nothing but whether this horse is lame from this date on.
spec fn changes_only_lameness(before: Yard, after: Yard, horse: HorseId, from: Date) -> Bool {
  identical(after.horses, before.horses)
    and identical(after.riders, before.riders)
    and identical(after.saddles, before.saddles)
    and every id: HorseId {
      every date: Date {
        if id != horse or date < from { after.is_lame(id, date) == before.is_lame(id, date) }
      }
    }
}

pub fn Yard.mark_lame(edit self, horse: HorseId, date: Date) {
  claim every later: Date {
    if date <= later { @is_lame(horse, later) }
  }

  claim changes_only_lameness(old self, self, horse, date)

  @lame_spells.push(LameSpell { horse, from: date })
}

// The horse stays lame on the days before this one, so that planning for its return next week
// doesn't put it back to work today.
pub fn Yard.mark_sound(edit self, horse: HorseId, date: Date) {
  claim not @is_lame(horse, date)
  claim changes_only_lameness(old self, self, horse, date)

  // It's lame after that only by a spell that was marked to begin later.
  claim every later: Date {
    if date < later {
      @is_lame(horse, later)
        == any spell in old @lame_spells { date < spell.from and spell.covers(horse, later) }
    }
  }

  for edit spell in @lame_spells {
    if spell.covers(horse, date) { spell.sound_on = date }
  }
}

pub fn Yard.saddles_for(self, horse: HorseId) -> List<SaddleId> {
  @saddles.filter_map((id, saddle) => if saddle.fits.has(horse) { some(id) } else { none })
}

pub fn Saddle.set_fit(edit self, horse: HorseId, does_fit: Bool) {
  if not does_fit {
    @fits.retain(other => other != horse)
  } else if not @fits.has(horse) {
    @fits.push(horse)
  }
}

// Adds or replaces a horse. Just these saddles fit it afterward.
pub fn Yard.put_horse(edit self, id: HorseId, horse: Horse, saddles: [SaddleId]) {
  claim @lame_spells == old @lame_spells

  @horses[id] = horse
  for saddle_id, edit saddle in @saddles { saddle.set_fit(id, saddles.has(saddle_id)) }
}

pub fn Yard.remove_horse(edit self, id: HorseId) {
  claim every other: HorseId {
    every date: Date {
      other == id or @is_lame(other, date) == (old self).is_lame(other, date)
    }
  }

  @horses.retain((other, _) => other != id)
  @lame_spells.retain(spell => spell.horse != id)
  for _, edit saddle in @saddles { saddle.set_fit(id, false) }
  for _, edit rider in @riders {
    if rider.favourite == id { rider.favourite = none }
  }
}

// The plain values that a schedule is made of.
import zone

const name_letters = ascii_set("abcdefghijklmnopqrstuvwxyz0123456789._-@+")

// What a person, a skill, a candidate or an interview is known by. Capitals and spaces are refused,
// so that a second spelling can't pass for a second candidate.
pub type Name = Text
  where is_name(it), "must be 1 to 64 lower-case letters, digits or ._-@+, and not start with a dot"

fn is_name(text: Str) -> Bool {
  1 <= text.size <= 64 and text.bytes.all(byte => name_letters.has(byte)) and text[0] != '.'
}

pub type Skills = List<Name> where it.size <= 50, "can't have more than 50 skills"

// The most interviews that someone will do in a week.
pub type WeeklyLimit = Int where 0 <= it <= 1_000

// `account` is the id of the account that answers for this interviewer.
pub data Interviewer { account: Text, skills: Skills, weekly_limit: WeeklyLimit }

pub const longest_interview = 24h

// Whom an interview is with, and when. It includes `start` and not `end`, so one interview can
// begin as another ends. `week` is a number from `week_of`.
pub data Slot { candidate: Name, start: Moment, end: Moment, week: Int }
  where start < end and end - start <= longest_interview

pub fn Slot.overlaps(self, start: Moment, end: Moment) -> Bool { @start < end and start < @end }

// An interview's id, and the seat's position on its panel, from 0.
pub type SeatId = (Text, Int)

// One place on a panel. An interview is stored as its seats, which all have the same slot.
// While it's empty, `dropped_out` says who had it last.
pub data Seat { slot: Slot, skill: Name, holder: Name? = none, dropped_out: Name? = none }

// Like a slot, it includes `start` and not `end`.
pub data Absence { interviewer: Name, start: Moment, end: Moment } where start < end

// One person can have very many absences this short, such as every lunch hour and weekend.
pub const longest_short_absence = 72h

pub fn Absence.is_long(self) -> Bool { @end - @start > longest_short_absence }

// Numbers the weeks, which run from Monday to Sunday in `time_zone`.
pub fn week_of(moment: Moment, time_zone: zone.Zone) -> Int {
  // By the zone's clocks, week 1 is the seven days from Monday, January 5, 1970.
  claim 0
    <= ms_since_first_monday(moment, time_zone) - (result - 1) * 7 * 86_400_000
    < 7 * 86_400_000

  day = (moment.ms() + time_zone.offset_at(moment).seconds * 1_000).floor_div(86_400_000)
  (day + 3).floor_div(7)  // Day 0 was a Thursday.
}

spec fn ms_since_first_monday(moment: Moment, time_zone: zone.Zone) -> Int {
  moment.ms() + time_zone.offset_at(moment).seconds * 1_000 - 4 * 86_400_000
}

// What coordinators enter about helpers.
import json { Json }
import ./calendar { ClockTime, Weekday }

pub type Name = Text where 1 <= it.size <= 200

// What a visit is for, and what a helper is qualified to do.
pub type Care = meal | bathing | bedtime
pub Care is Json

pub type Weekdays = List<Weekday> where 1 <= it.size <= 7

// Hours that a helper works every week. A night shift is entered as two, one on each day.
pub data Shift is Json { days: Weekdays = copy Weekday.all, from: ClockTime, until: ClockTime }
  where from.minutes < until.minutes, "must end after it begins"

pub type Skills = List<Care> where it.size <= 3
pub type Shifts = List<Shift> where it.size <= 28

pub data Helper is Json { name: Name, skills: Skills, shifts: Shifts }

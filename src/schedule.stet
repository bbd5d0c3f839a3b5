// What is stored about a day once it has been booked.
import ./care { Care, TeamSize, VisitLength, VisitName }
import ./planner { Reason }
import ./spacing { Minutes, Window }

// `helpers` are their ids, in order.
pub data Staffing { start: Minutes, helpers: List<Text> }

pub type Cover = booked(Staffing) | uncovered(Reason)

// One visit on one date. It repeats what the person's plan said, since that may change later.
pub data DayVisit {
  name: VisitName,
  care: Care,
  minutes: VisitLength,
  team_size: TeamSize,
  window: Window,
  cover: Cover,
}

pub fn DayVisit.staffing(self) -> Staffing? {
  if @cover is :booked(it) { it } else { none }
}

// All of one person's visits on one date.
pub data PersonDay { visits: List<DayVisit> = [] }

pub fn PersonDay.visit(self, name: Str) -> read DayVisit? {
  @visits.first_where(it => it.name == name)
}

// The ids of the helpers who are booked. One may come more than once.
pub fn PersonDay.helpers(self) -> List<Text> {
  @visits.flat_map(visit => visit.staffing()?.helpers else [])
}

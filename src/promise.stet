// What the help desk promises a ticket: a length of working time, which may come from a priority.
import ./calendar { Calendar }
import ./times { Seconds }

// What the report shows for a ticket that has no priority.
pub const no_priority = "-"

pub type PriorityName = Text where it != no_priority

// If a priority has a calendar, its tickets' clocks follow that in place of their own.
pub data Priority { name: PriorityName, calendar: Frozen<Calendar>? }

pub data Promise { length: Seconds, priority: Frozen<Priority>? = none }

// When a file falls due: which version of its series' schedule governs it, and what that gives.
import json { Json }
import sql { Row }
import time { Date }

// The name of an event in a file's life, such as closure or final_payment.
pub type Trigger = Text
  where 1 <= it.size <= 50 and it.bytes.all(c => c is 'a'..='z' | '0'..='9' | '_'),
    "must have 1 to 50 lower-case letters, digits and underscores"

// With these ranges, every due date has a year of four digits.
pub type EventDate = Date where 1 <= it.year <= 8999, "must be in the years 1 to 8999"
pub type Years = Int where 0 <= it <= 500
pub type Months = Int where 0 <= it <= 6000

pub const max_triggers = 32

// The date of each trigger that a file has had.
pub type Dates = Map<Trigger, EventDate> where it.size <= max_triggers

pub type Action = review | destroy
pub Action is Json
pub Action is Row

// Keep a file for `years` and `months` together after its `trigger`, and then take the `action`.
pub data Schedule is Json, Row { trigger: Trigger, years: Years, months: Months, action: Action }

// A revision with no effective date is retroactive.
pub data Revision is Row { schedule: Schedule, effective: EventDate? }
pub Revision is Json { writes_null = true }

// A series' schedule, with its revisions in the order in which they were made.
pub data History is Json { original: Schedule, revisions: List<Revision> }

pub type Standing = held | awaiting_trigger | due(Date)

pub fn Standing.due_on(self) -> Date? {
  if self is :due(day) { day } else { none }
}

spec fn days_in(year: Int, month: Int) -> Int {
  is_leap = year % 4 == 0 and (year % 100 != 0 or year % 400 == 0)
  match month {
    2 => if is_leap { 29 } else { 28 }
    4 | 6 | 9 | 11 => 30
    else => 31
  }
}

pub fn Schedule.due_date(self, start: EventDate) -> Date {
  claim never panics
  claim result.year * 12 + result.month == (start.year + @years) * 12 + start.month + @months
  claim result.day == min(start.day, days_in(result.year, result.month))

  // No file is due before its trigger.
  claim result >= start

  // The period is added in one go. Adding the years first would turn 29 February into the 28th,
  // even if the months then led to a longer month.
  start.plus_months(@years * 12 + @months) else panic("the ranges keep the year under 10000")
}

// Whether a period that begins on `start`, if it has a date yet, is out of the revision's reach.
fn Revision.spares(self, start: Date?) -> Bool {
  @effective is some(effective) and start is some(day) and day < effective
}

spec fn after_revisions(original: Schedule, revisions: [Revision], dates: Dates) -> Schedule {
  last = revisions.last() else return original
  before = after_revisions(original, revisions[..revisions.size - 1], dates)
  had_begun = last.effective is some(day) and dates.get(before.trigger) is some(on) and on < day
  would_have_begun =
    last.effective is some(day) and dates.get(last.schedule.trigger) is some(on) and on < day
  if had_begun or would_have_begun { before } else { last.schedule }
}

pub fn History.schedule_for(self, dates: Dates) -> Schedule {
  claim result == after_revisions(@original, @revisions, dates)

  var current: read Schedule = @original, start = dates.get(@original.trigger)
  for revision in @revisions {
    invariant start == dates.get(current.trigger)

    if revision.spares(start) { continue }
    new_start = dates.get(revision.schedule.trigger)
    if revision.spares(new_start) { continue }
    current = revision.schedule
    start = new_start
  }

  current
}

pub fn Schedule.standing(self, dates: Dates, is_held: Bool, kept_until: Date?) -> Standing {
  claim (result is :held) == is_held
  claim (result is :due(_)) == (not is_held and dates.has(@trigger))
  claim if result is :due(day) and dates.get(@trigger) is some(start) {
    if kept_until is some(until) and until > @due_date(start) {
      day == until
    } else {
      day == @due_date(start)
    }
  }

  // Whatever its schedule has become, a kept file isn't due early.
  claim if result is :due(day) and kept_until is some(until) { day >= until }

  if is_held { return :held }
  start = dates.get(@trigger) else return :awaiting_trigger
  day = @due_date(start)
  :due(max(day, kept_until else day))
}

// A file that's kept up to or past its schedule's date is then reviewed again.
pub fn Schedule.action_for(self, dates: Dates, kept_until: Date?) -> Action {
  claim if kept_until is some(until)
      and dates.get(@trigger) is some(start)
      and @due_date(start) <= until {
    result == :review
  } else {
    result == @action
  }

  // No file is listed for destruction on the day that it was kept until.
  claim if result == :destroy and @standing(dates, false, kept_until) is :due(day) {
    @action == :destroy and kept_until != some(day)
  }

  until = kept_until else return @action
  start = dates.get(@trigger) else return @action
  if @due_date(start) <= until { :review } else { @action }
}

// A retroactive revision reaches every file. Any other spares just those whose period began before
// its effective date, or would have under the revision.
pub proof fn effect_of_revising(before: History, after: History, new: Revision, dates: Dates) {
  require after.original == before.original and after.revisions == before.revisions + [new]

  claim if new.effective is none { after.schedule_for(dates) == new.schedule }
  claim if new.effective is some(day)
      and dates.get(before.schedule_for(dates).trigger) is some(began)
      and began < day {
    after.schedule_for(dates) == before.schedule_for(dates)
  }

  claim if new.effective is some(day) and dates.get(new.schedule.trigger) is some(on) and on < day {
    after.schedule_for(dates) == before.schedule_for(dates)
  }

  claim if new.effective is some(day)
      and (dates.get(before.schedule_for(dates).trigger) else day) >= day
      and (dates.get(new.schedule.trigger) else day) >= day {
    after.schedule_for(dates) == new.schedule
  }
}

// A revision that isn't retroactive never gives a file a new due date before its effective date.
pub proof fn past_is_left_alone(
  before: History,
  after: History,
  new: Revision,
  dates: Dates,
  kept_until: Date?,
) {
  require after.original == before.original and after.revisions == before.revisions + [new]

  spec was = before.schedule_for(dates).standing(dates, false, kept_until)
  spec now = after.schedule_for(dates).standing(dates, false, kept_until)
  claim if new.effective is some(day) and now is :due(due_on) and due_on < day { now == was }

  // Nor can it turn a review that's due before then into a destruction.
  claim if new.effective is some(day) and now is :due(due_on) and due_on < day {
    after.schedule_for(dates) == before.schedule_for(dates)
  }
}

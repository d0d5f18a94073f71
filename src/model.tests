// A slow, plain archive, written from the spec and NOTES.md. It calls none of the server's code.
import json { Json }

pub type Code = a | b | c
pub type Reference = Int where 0 <= it <= 11
pub type Agency = parks | roads | water
pub type Event = closure | final_payment
pub type Action = review | destroy
pub type Period = Int where 0 <= it <= 700
pub type Horizon = Int where 1 <= it <= 600

// Months are counted from March 2027, when each test begins.
fn year_and_month(month: Int) -> (Int, Int) {
  (2027 + (month + 2).floor_div(12), (month + 2).floor_mod(12) + 1)
}

pub fn month_text(month: Int) -> Text {
  (year, number) = year_and_month(month)
  "{year}-{number.zero_pad(2)}"
}

pub type MonthNumber = Int where -100 <= it <= 100
pub type DayNumber = Int where 1 <= it <= 31

// A day that its month doesn't have stands for the month's last.
pub data Day { month: MonthNumber, day: DayNumber }

fn date_text(month: Int, day: Int) -> Text {
  (year, number) = year_and_month(month)
  february = if year % 4 == 0 and year != 2100 { 29 } else { 28 }
  last = [31, february, 31, 30, 31, 30, 31, 31, 30, 31, 30, 31][number - 1]
  "{month_text(month)}-{min(day, last).zero_pad(2)}"
}

pub fn Day.text(self) -> Text { date_text(@month, @day) }

pub data Paper { reference: Reference, series: Code, agency: Agency, closed: Day?, paid: Day? }
pub type Papers = List<Paper> where it.size <= 12
pub data Rule { series: Code, event: Event, period: Period, action: Action, effective: Day? }
pub type Target = series(Code) | file(Reference)
pub data Hold { target: Target, placed_on: Text }
pub data LiftedHold { hold: Hold, lifted_on: Text }

pub type Outcome = destroyed | transferred | kept(until: Day)
pub type References = List<Reference> where it.size <= 3

// The paper, its rule and its status are as they were just before.
pub data Entry { outcome: Outcome, done_on: Text, paper: Paper, rule: Rule, status: Text }

pub data Archive {
  papers: List<Paper> = [],
  rules: List<Rule> = Code.all.map(series => Rule {
    series,
    event: :closure,
    period: 2,
    action: :review,
    effective: none,
  }),
  holds: List<Hold> = [],
  lifted: List<LiftedHold> = [],
  kept_until: Map<Reference, Day> = Map(),
  register: List<Entry> = [],
  this_month: Int = 0,
}

// An import's sheet, which may have no column for either date.
pub data Sheet { papers: Papers, has_closed: Bool, has_paid: Bool }

pub fn Paper.date_of(self, event: Event) -> Day? {
  if event is :closure { @closed } else { @paid }
}

pub fn Archive.find(self, reference: Reference) -> Paper? {
  @papers.first_where(paper => paper.reference == reference)
}

fn Hold.is_on(self, paper: Paper) -> Bool {
  @target == :series(paper.series) or @target == :file(paper.reference)
}

pub fn Archive.is_held(self, paper: Paper) -> Bool { @holds.any(hold => hold.is_on(paper)) }

fn Archive.was_held(self, paper: Paper, day: Str) -> Bool {
  @lifted.any(past => past.hold.is_on(paper) and past.hold.placed_on < day and day < past.lifted_on)
}

pub fn Archive.is_protected(self, paper: Paper, today: Str) -> Bool {
  @is_held(paper) or (@kept_until.get(paper.reference) is some(until) and until.text() > today)
}

pub fn Archive.is_retired(self, reference: Reference) -> Bool {
  @register.any(entry => entry.paper.reference == reference and entry.outcome is not :kept(_))
}

// ## Changes
// Each of these returns whether the change is allowed.

pub fn Archive.put(edit self, paper: Paper) -> Bool {
  if @is_retired(paper.reference) { return false }
  if @find(paper.reference) is some(before) and @is_held(before) and before.series != paper.series {
    return false
  }

  // The papers stay in the order in which they were added.
  if @papers.find_where(other => other.reference == paper.reference) is some(at) {
    @papers[at] = paper
  } else {
    @papers.push(paper)
  }

  true
}

pub fn Archive.delete(edit self, paper: Paper, today: Str) -> Bool {
  if @is_protected(paper, today) { return false }
  @papers.retain(other => other.reference != paper.reference)
  _ = @kept_until.swap_remove(paper.reference)
  @lifted.retain(past => past.hold.target != :file(paper.reference))
  true
}

// A paper's lifted holds, and the date that it was kept until, follow it to its new reference.
pub fn Archive.rename(edit self, from: Reference, to: Reference, today: Str) -> Bool {
  if to != from and @find(from) is some(paper) and @is_protected(paper, today) { return false }
  if @is_retired(to) or (to != from and @find(to) is not none) { return false }
  if @kept_until.swap_remove(from) is some(until) { @kept_until[to] = until }
  for edit paper in @papers {
    if paper.reference == from { paper.reference = to }
  }

  for edit past in @lifted {
    if past.hold.target == :file(from) { past.hold.target = :file(to) }
  }

  true
}

// The agency of the paper that has this reference, or that had it when it went.
fn Archive.agency_of(self, reference: Reference) -> Agency? {
  if @is_retired(reference) {
    @register.last_where(entry => entry.paper.reference == reference)?.paper.agency
  } else {
    @find(reference)?.agency
  }
}

pub fn Archive.import_sheet(edit self, sheet: Sheet, change_agency: Bool) -> Bool {
  var after = copy self
  for row in sheet.papers {
    if not change_agency and (@agency_of(row.reference) else row.agency) != row.agency {
      return false
    }

    if @is_retired(row.reference) { continue }
    before = @find(row.reference)
    closed = if sheet.has_closed { row.closed } else { before?.closed }
    paid = if sheet.has_paid { row.paid } else { before?.paid }
    if not after.put(Paper { ..row, closed, paid }) { return false }
  }

  self = after
  true
}

// Returns the status of the reply.
pub fn Archive.record(
  edit self,
  references: [Reference],
  outcome: Outcome,
  done: Text?,
  today: Str,
) -> Int {
  done_on: Text = done else today
  if done_on > today { return 400 }
  if references.is_empty() or Set.of(references).size < references.size { return 400 }
  if outcome is :kept(until) and until.text() < today { return 400 }
  papers = references.filter_map(reference => @find(reference))
  if papers.size < references.size { return 404 }

  entries = papers.map(paper => {
    Entry { outcome, done_on, paper, rule: @rule_for(paper), status: @status(paper) }
  })

  if outcome is :kept(until) {
    for paper in papers { @kept_until[paper.reference] = until }
  } else {
    if not entries.all(entry => entry.status[0].is_digit() and entry.status <= today) { return 409 }
    if entries.any(entry => entry.done_on < entry.status) { return 409 }
    if papers.any(paper => @was_held(paper, done_on)) { return 409 }
    for paper in papers { _ = @delete(paper, today) }
  }

  @register.append(entries)
  201
}

// ## Due dates

pub fn Archive.rule_for(self, paper: Paper) -> Rule {
  rules = @rules.filter(rule => rule.series == paper.series)
  var current = copy rules[0]
  for rule in rules[1..] {
    days = [current.event, rule.event].filter_map(event => paper.date_of(event))
    is_spared = rule.effective is some(from) and days.any(day => day.text() < from.text())
    if not is_spared { current = rule }
  }

  current
}

fn Archive.schedule_date(self, paper: Paper) -> Text? {
  rule = @rule_for(paper)
  began = try paper.date_of(rule.event)
  date_text(began.month + rule.period, began.text()[8..].to_int() else panic("that's a day"))
}

// Returns the paper's due date, or else the reason why it has none.
pub fn Archive.status(self, paper: Paper) -> Text {
  if @is_held(paper) { return "held" }
  day = @schedule_date(paper) else return "awaiting_trigger"
  if @kept_until.get(paper.reference) is some(until) and until.text() > day { return until.text() }
  day
}

pub fn Archive.action(self, paper: Paper) -> Action {
  is_reviewed = @kept_until.get(paper.reference) is some(until)
    and @schedule_date(paper) is some(day)
    and day <= until.text()

  if is_reviewed { :review } else { @rule_for(paper).action }
}

// ## Forecasts

pub data Line is Json {
  due: List<Int>,
  held: Int,
  beyond_horizon: Int,
  files: Int,
  overdue: Int,
  awaiting_trigger: Int,
}

pub data Forecast { months: List<Text>, lines: List<(Text, Line)>, total: Line }

fn Archive.recount(self, papers: [Paper], months: [Text]) -> Line {
  statuses = papers.map(paper => @status(paper))
  due_months = statuses.filter(status => status[0].is_digit()).map(day => copy day[..7])
  overdue = due_months.count(month => month < months[0])
  awaiting_trigger = statuses.count(status => status == "awaiting_trigger")
  var due = months.map(month => due_months.count(due_month => due_month == month))
  due[0] += overdue
  Line {
    due,
    held: statuses.count(status => status == "held"),
    beyond_horizon: awaiting_trigger + due_months.count(month => month > months[months.size - 1]),
    files: papers.size,
    overdue,
    awaiting_trigger,
  }
}

pub type Fact = series(Code) | agency(Agency) | trigger(Event)

pub type Condition =
  | has(Fact)
  | lacks(Fact)
  | opposite(Condition)
  | both(Condition, Condition)
  | either(Condition, Condition)

fn Condition.size(self) -> Int {
  match self {
    :has(_) | :lacks(_) => 1
    :opposite(inner) => 1 + inner.size()
    :both(left, right) | :either(left, right) => 1 + left.size() + right.size()
  }
}

// These keep a query within the server's limits on a request and on a filter.
pub type Facts = List<Fact> where it.size <= 8
pub type ShortCondition = Condition where it.size() <= 20

// A paper has to have one of the `facts` of each kind that's there, meet the `condition`, and have
// the `action`.
pub data Query {
  horizon: Horizon,
  facts: Facts = [],
  condition: ShortCondition? = none,
  action: Action? = none,
}

pub fn Fact.field_and_value(self) -> (Text, Text) {
  match self {
    :series(code) => ("series", code.name)
    :agency(agency) => ("agency", agency.name)
    :trigger(event) => ("trigger", event.name)
  }
}

fn Fact.field(self) -> Text { @field_and_value().0 }

// In this order, "and" is the least of two answers, and "or" is the greatest.
const no = -1
const unknown = 0
const yes = 1

fn Fact.answer(self, known: [Fact]) -> Int {
  if known.has(self) { return yes }
  if known.any(fact => fact.field() == @field()) { no } else { unknown }
}

fn Condition.answer(self, known: [Fact]) -> Int {
  match self {
    :has(fact) => fact.answer(known)
    :lacks(fact) => -fact.answer(known)
    :opposite(inner) => -inner.answer(known)
    :both(left, right) => min(left.answer(known), right.answer(known))
    :either(left, right) => max(left.answer(known), right.answer(known))
  }
}

fn Query.is_satisfied_by(self, known: [Fact]) -> Bool {
  (@condition?.answer(known) else yes) == yes and @facts.all(given => {
    @facts.any(fact => fact.field() == given.field() and known.has(fact))
  })
}

fn Archive.chosen(self, query: Query) -> List<Paper> {
  @papers.filter(paper => {
    (query.action is none or query.action == some(@action(paper))) and query.is_satisfied_by([
      :series(paper.series),
      :agency(paper.agency),
      :trigger(@rule_for(paper).event),
    ])
  })
}

pub fn Archive.forecast(self, query: Query) -> Forecast {
  months = List.filled_by(query.horizon, at => month_text(@this_month + at))
  chosen = @chosen(query)
  var lines = List<(Text, Line)>()
  for code in Code.all {
    in_series = chosen.filter(paper => paper.series == code)
    if not in_series.is_empty()
        or (query.action is none and query.is_satisfied_by([:series(code)])) {
      lines.push((code.name, @recount(in_series, months)))
    }
  }

  Forecast { months, lines, total: @recount(chosen, months) }
}

// The papers that the forecast counts in one of its months, of which this month is 0.
pub fn Archive.due_list(self, query: Query, month: Int) -> List<Paper> {
  months = List.filled_by(month + 1, at => month_text(@this_month + at))
  @chosen(query).filter(paper => @recount([paper], months).due[month] == 1)
}

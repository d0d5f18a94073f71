// A slow, plain archive, written from the spec and NOTES.md. It calls none of the server's code.

pub type Code = a | b
pub type Reference = f | g | h
pub type Agency = water | roads
pub type Event = closure | final_payment
pub type Period = Int where 0 <= it <= 14

// `month` counts from March 2027, where each forecast begins.
pub table Day | text: Str    | month: Int {
  last_year   | "2026-02-28" | -13
  january     | "2027-01-31" | -2
  february    | "2027-02-01" | -1
  march       | "2027-03-31" | 0
}

pub data Paper { reference: Reference, series: Code, agency: Agency, closed: Day?, paid: Day? }
pub data Rule { series: Code, event: Event, period: Period, effective: Day? }
pub type Target = series(Code) | file(Reference)

pub data Archive {
  papers: List<Paper> = [],
  rules: List<Rule> =
    Code.all.map(series => Rule { series, event: :closure, period: 2, effective: none }),
  holds: List<Target> = [],
}

pub fn Paper.date_of(self, event: Event) -> Day? {
  if event is :closure { @closed } else { @paid }
}

pub fn Archive.find(self, reference: Reference) -> Paper? {
  @papers.first_where(paper => paper.reference == reference)
}

pub fn Archive.is_held(self, paper: Paper) -> Bool {
  @holds.has(:series(paper.series)) or @holds.has(:file(paper.reference))
}

// Each of these returns whether the change is allowed.
pub fn Archive.put(edit self, paper: Paper) -> Bool {
  if @find(paper.reference) is some(before) and @is_held(before) and before.series != paper.series {
    return false
  }

  @papers.retain(other => other.reference != paper.reference)
  @papers.push(paper)
  true
}

pub fn Archive.delete(edit self, paper: Paper) -> Bool {
  if @is_held(paper) { return false }
  @papers.retain(other => other.reference != paper.reference)
  true
}

pub fn Archive.rule_for(self, paper: Paper) -> Rule {
  rules = @rules.filter(rule => rule.series == paper.series)
  var current = copy rules[0]
  for rule in rules[1..] {
    is_spared = rule.effective is some(from)
      and paper.date_of(current.event) is some(began)
      and began.text < from.text
    if not is_spared { current = rule }
  }

  current
}

// A forecast of three months for these papers, as "[due] held beyond_horizon files".
pub fn Archive.recount(self, papers: [Paper]) -> Text {
  var due = [0; 3], held = 0, beyond = 0
  for paper in papers {
    rule = @rule_for(paper)
    if @is_held(paper) {
      held += 1
    } else if paper.date_of(rule.event) is some(day) and day.month + rule.period < 3 {
      due[max(day.month + rule.period, 0)] += 1
    } else {
      beyond += 1
    }
  }

  "[{due[0]},{due[1]},{due[2]}] {held} {beyond} {papers.size}"
}

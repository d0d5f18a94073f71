// Which files a forecast or a due list covers, by their agency, series, trigger and action.
import error
import filters { Filter, Operand, Record, Value }
import server/db { Tx }
import server/http { SignedIn }
import ./access { User }
import ./counts { Group }
import ./retention { Action }
import ./saved_filters

pub type FilterText = Text where it.size <= 10_000

// A file has to pass all of the conditions, and have the action if there is one. The conditions
// only compare the three fields with texts, so they have an answer for every file.
pub type Selection { conditions: List<Filter> = [], action: Action? = none }

pub type Field = agency | series | trigger

pub fn everything() -> Selection { Selection {} }

// Narrows it by a filter such as `agency = "Water" and trigger != "closure"`, or fails with 400.
pub fn Selection.narrow(edit self, text: FilterText) {
  filter = filters.parse(text)

  // It has no paths if it's too deep to evaluate, or names something outside the file.
  if filter.paths() is none or not is_about_fields(filter) {
    fail error.bad_request(
      "A filter can only compare agency, series and trigger with quoted texts."
    )
  }

  @conditions.push(filter)
}

// Narrows it to the files whose `field` has one of the `values`. Empty ones, as from a form's blank
// input, narrow nothing.
pub fn Selection.narrow_to(edit self, field: Field, values: [Text]) {
  given = values.filter(value => not value.is_empty())
  if given.is_empty() { return }
  name = filters.Name { text: field.name }
  @conditions.push(:one_of(:field(name), given.map(value => Value.text(value))))
}

fn is_about_fields(filter: Filter) -> Bool {
  match filter {
    :all_of(parts) | :any_of(parts) | :none_of(parts) => parts.all(part => is_about_fields(part))
    :compare(left, _, right) => is_text(left) and is_text(right)
    :one_of(operand, values) => is_text(operand) and values.all(value => value is :text(_))
    :is_null(_) | :exists(_, _) => false
  }
}

fn is_text(operand: Operand) -> Bool {
  match operand {
    :field(name) => Field.from_name(name.text) is not none
    :value(value) => value is :text(_)
  }
}

fn Selection.decide(self, known: [(Field, Str)]) -> Bool? {
  record: Record = Map.of(known, ((field, value)) => (copy field.name, Value.text(value)))
  var is_decided = true
  for condition in @conditions {
    match condition.matches(record) {
      some(true) => {}
      some(false) => return false
      none => is_decided = false
    }
  }

  if is_decided { true } else { none }
}

// Whether it covers all of a series' files or none of them. It's none if that depends on the file.
pub fn Selection.covers_series(self, code: Str) -> Bool? {
  by_code = @decide([(:series, code)])
  if by_code == some(true) and @action is not none { none } else { by_code }
}

fn Selection.decide_group(self, code: Str, group: Group) -> Bool? {
  if @action is some(action) and action != group.action { return false }
  @decide([(:series, code), (:agency, group.agency), (:trigger, group.trigger)])
}

// `covers`, for claims, which can't call what may panic.
pub spec fn Selection.passes(self, code: Str, group: Group) -> Bool {
  @decide_group(code, group) == some(true)
}

pub fn Selection.covers(self, code: Str, group: Group) -> Bool {
  claim result == @passes(code, group)

  @decide_group(code, group) else panic("`narrow` only accepts filters that these fields decide")
}

pub proof fn no_filter_leaves_nothing_out(code: Str, group: Group) {
  claim everything().covers_series(code) == some(true) and everything().passes(code, group)
}

// ## From a request

// The query parameters that narrow a forecast or a due list.
pub data Filters is http.Query {
  series: List<Text> = [],
  agency: List<Text> = [],
  trigger: List<Text> = [],
  filter: FilterText?,
  saved_filter: Int?,
  action: Action?,
}

pub fn Filters.selection(self, caller: SignedIn<User>, edit tx: Tx) -> Selection {
  var chosen = Selection { action: @action }
  chosen.narrow_to(:series, @series)
  chosen.narrow_to(:agency, @agency)
  chosen.narrow_to(:trigger, @trigger)
  if @filter is some(text) { chosen.narrow(text) }
  if @saved_filter is some(id) { chosen.narrow(saved_filters.text_of(caller, edit tx, id)) }
  chosen
}

fn date(text: Str) -> EventDate { Date.parse(text) else panic("that's a date") }

fn schedule_of(years: Years, months: Months, trigger: Str = "closure") -> Schedule {
  Schedule { trigger, years, months, action: :review }
}

fn due(start: Str, years: Years, months: Months) -> Text {
  "{schedule_of(years, months).due_date(date(start))}"
}

test due {
  "2027-01-31", 0, 1      => "2027-02-28"
  "2028-01-31", 0, 1      => "2028-02-29"
  "2027-01-31", 0, 2      => "2027-03-31"
  "2027-02-28", 0, 1      => "2027-03-28"
  "2027-12-15", 0, 0      => "2027-12-15"
  "2024-02-29", 1, 0      => "2025-02-28"
  "2024-02-29", 1, 1      => "2025-03-29"
  "2000-02-29", 100, 0    => "2100-02-28"
  "8999-12-31", 500, 6000 => "9999-12-31"
}

fn standing_of(history: History, events: [(Str, Str)]) -> Standing {
  dates: Dates = Map.of(events, ((trigger, day)) => (Trigger(trigger), date(day)))
  history.schedule_for(dates).standing(dates, false, none)
}

fn revised(take revisions: List<Revision>) -> History {
  History { original: schedule_of(5, 0), revisions }
}

test "a revision takes over from its effective date on" {
  history = revised([Revision { schedule: schedule_of(7, 0), effective: date("2026-01-01") }])
  expect standing_of(history, [("closure", "2025-12-31")]) == :due(date("2030-12-31"))
  expect standing_of(history, [("closure", "2026-01-01")]) == :due(date("2033-01-01"))
}

test "a new trigger spares only the files with an earlier date for it or for the old one" {
  paid = schedule_of(7, 0, "final_payment")
  history = revised([Revision { schedule: paid, effective: date("2026-01-01") }])
  expect standing_of(history, [("closure", "2020-06-01")]) == :due(date("2025-06-01"))
  expect standing_of(history, [("closure", "2026-06-01")]) == :awaiting_trigger
  expect standing_of(history, [("final_payment", "2020-06-01")]) == :awaiting_trigger
  expect standing_of(history, [("final_payment", "2026-01-01")]) == :due(date("2033-01-01"))
  expect standing_of(history, [("audit", "2020-06-01"), ("final_payment", "2026-06-01")])
    == :due(date("2033-06-01"))
}

test "a later revision wins, whatever the order of the effective dates" {
  history = revised([
    Revision { schedule: schedule_of(7, 0), effective: date("2026-01-01") },
    Revision { schedule: schedule_of(1, 0), effective: each([none, some(date("2020-01-01"))]) },
  ])

  expect standing_of(history, [("closure", "2021-01-01")]) == :due(date("2022-01-01"))
  expect standing_of(history, [("closure", "2026-06-01")]) == :due(date("2027-06-01"))
}

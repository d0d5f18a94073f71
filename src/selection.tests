fn covers_water(filter: FilterText) -> Bool {
  var selection = everything()
  selection.narrow(filter)
  selection.covers("FIN-1", Group { agency: "Water", trigger: "closure", action: :review })
}

test covers_water {
  `agency = "Water"`                                    => true
  `agency = "water"`                                    => false
  `series starts_with "fin" and trigger != "closure"`   => false
  `agency in ("Roads", "Parks") or trigger = "closure"` => true
  `not series like "HR%"`                               => true
}

test "a filter that some file couldn't answer is refused, even where it wouldn't be reached" {
  bad = each(
    `agncy = "x"`,
    `action = "review"`,
    `agency = 5`,
    `series in ("a", 1)`,
    `agency`,
    `agency.any()`,
    `agency =`,
  )
  expect covers_water("agency = 'Water' or {bad}") fails error.Error { status: 400, .. }
  expect covers_water(`^agency = "Water"`) fails error.Error { status: 400, .. }
}

test "however deeply a filter is nested, it's answered or refused" {
  for depth in 1..300 {
    for (open, close) in [("not ", ""), ("(", ")"), ("not (false or true and ", ")")] {
      filter = "{open.repeat(depth)}agency = 'Water'{close.repeat(depth)}"
      is_covered = covers_water(filter) catch error.Error { status: 400, .. } { continue }
      expect is_covered == (open == "(" or depth % 2 == 0)
    }
  }
}

test "a series is decided by its code only if nothing else matters" {
  var selection = everything()
  expect selection.covers_series("A") == some(true)
  selection.narrow_to(:series, ["A"])
  selection.narrow_to(:agency, ["Water"])
  expect selection.covers_series("A") is none and selection.covers_series("B") == some(false)
}

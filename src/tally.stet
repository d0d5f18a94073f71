// Counts files by the month in which they fall due, and spreads those counts over a forecast's
// months.
import json { Json }
import time { YearMonth }
import ./retention { Standing }

// A tally has every month, and not just one forecast's. So it's right for any horizon, and stays
// right as the months go by.
pub type Tally {
  pub readonly files: Int = 0,
  pub readonly held: Int = 0,
  pub readonly awaiting_trigger: Int = 0,
  pub readonly due: Map<YearMonth, Int> = Map(),
}
  claim @files == @held + @awaiting_trigger + @due.values().sum()

pub Tally is Json

pub fn Tally.new() -> Tally { Tally {} }

spec fn one_if(condition: Bool) -> Int {
  if condition { 1 } else { 0 }
}

pub spec fn Tally.due_in(self, month: YearMonth) -> Int { @due.get(month) else 0 }

pub fn Tally.add(edit self, standing: Standing) {
  claim @files == old @files + 1
  claim @held == old @held + one_if(standing is :held)
  claim @awaiting_trigger == old @awaiting_trigger + one_if(standing is :awaiting_trigger)
  claim every month: YearMonth {
    @due_in(month)
      == (old self).due_in(month)
        + one_if(standing is :due(day) and day.year == month.year and day.month == month.month)
  }

  @files += 1
  match standing {
    :held => @held += 1
    :awaiting_trigger => @awaiting_trigger += 1
    :due(day) => @due.get_or_insert(day.year_month(), 0) += 1
  }
}

pub type Horizon = Int where 1 <= it <= 600

// The months that a forecast covers.
pub data Window { first: YearMonth, months: Horizon }

// One line of a forecast. `overdue` is part of the first month's count, and `awaiting_trigger` is
// part of `beyond_horizon`.
pub type Line {
  pub readonly due: List<Int>,
  pub readonly held: Int = 0,
  pub readonly beyond_horizon: Int = 0,
  pub readonly files: Int = 0,
  pub readonly overdue: Int = 0,
  pub readonly awaiting_trigger: Int = 0,
}
  // No file is lost or counted twice.
  claim @due.sum() + @held + @beyond_horizon == @files

pub Line is Json

pub fn Line.empty(window: Window) -> Line {
  claim result.due.size == window.months and result.due.all(count => count == 0)
  claim result.files == 0 and result.held == 0 and result.beyond_horizon == 0

  Line { due: List.filled(window.months, 0) }
}

// Whether the files that fall due in `month` belong in the window's month number `at`.
spec fn Window.counts_at(self, at: Int, month: YearMonth) -> Bool {
  offset = (month.year - @first.year) * 12 + month.month - @first.month
  offset == at or (at == 0 and offset < 0)
}

spec fn due_at(entries: [MapEntry<YearMonth, Int>], window: Window, at: Int) -> Int {
  entries.sum(entry => if window.counts_at(at, entry.key) { entry.value } else { 0 })
}

pub fn Line.add(edit self, tally: Tally, window: Window) {
  require @due.size == window.months
  claim @due.size == window.months
  claim @files == old @files + tally.files and @held == old @held + tally.held
  claim every at in 0..window.months {
    @due[at] == (old @due)[at] + due_at(tally.due.entry_list(), window, at)
  }

  @files += tally.files
  @held += tally.held
  @awaiting_trigger += tally.awaiting_trigger
  @beyond_horizon += tally.awaiting_trigger
  entries = tally.due.entry_list()
  for done, entry in entries {
    invariant @due.size == window.months
    invariant @due.sum() + @beyond_horizon
      == (old @due).sum()
        + old @beyond_horizon
        + tally.awaiting_trigger
        + entries[..done].sum(each_entry => each_entry.value)
    invariant every at in 0..window.months {
      @due[at] == (old @due)[at] + due_at(entries[..done], window, at)
    }

    (offset, count) = (window.first.months_until(entry.key), entry.value)
    if offset < 0 {
      @overdue += count
      @due[0] += count
    } else if offset < window.months {
      @due[offset] += count
    } else {
      @beyond_horizon += count
    }
  }
}

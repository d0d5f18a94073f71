// Counts files by the month in which they fall due, and spreads those counts over a forecast's
// months.
import json { Json }
import time { YearMonth }
import ./retention { Standing }

pub type Horizon = Int where 1 <= it <= 600

// The months that a forecast covers.
pub data Window { first: YearMonth, months: Horizon }

// Names one of the numbers on a forecast's line. The window's first month is `month(0)`.
pub spec type Figure = month(Int) | held | beyond_horizon | files | overdue | awaiting_trigger

// Whether a file with this standing counts in a figure. The claims hold every count to this rule.
pub spec fn Window.counts(self, standing: Standing, figure: Figure) -> Bool {
  match standing {
    :held => figure is :held | :files
    :awaiting_trigger => figure is :awaiting_trigger | :beyond_horizon | :files
    :due(day) => @counts_due(day.year, day.month, figure)
  }
}

spec fn Window.counts_due(self, year: Int, month: Int, figure: Figure) -> Bool {
  offset = (year - @first.year) * 12 + month - @first.month
  match figure {
    :month(at) => at == max(offset, 0) and offset < @months
    :overdue => offset < 0
    :beyond_horizon => offset >= @months
    :files => true
    :held | :awaiting_trigger => false
  }
}

// A tally has every month, and not just one forecast's. So it's right for any horizon, and stays
// right as the months go by.
pub type Tally {
  pub readonly files: Int = 0,
  pub readonly held: Int = 0,
  pub readonly awaiting_trigger: Int = 0,
  pub readonly due: Map<YearMonth, Int> = Map(),
}
  claim @files == @held + @awaiting_trigger + @due.values().sum()
  claim @held >= 0 and @awaiting_trigger >= 0 and every _, count in @due { count >= 0 }

pub Tally is Json

pub fn Tally.new() -> Tally { Tally {} }

pub spec fn one_if(condition: Bool) -> Int {
  if condition { 1 } else { 0 }
}

pub spec fn Tally.due_in(self, month: YearMonth) -> Int { @due.get(month) else 0 }

spec fn due_for(entries: [MapEntry<YearMonth, Int>], window: Window, figure: Figure) -> Int {
  entries.sum(entry => {
    if window.counts_due(entry.key.year, entry.key.month, figure) { entry.value } else { 0 }
  })
}

// How many of the tally's files count in a figure.
pub spec fn Tally.figure(self, window: Window, figure: Figure) -> Int {
  held = if window.counts(:held, figure) { @held } else { 0 }
  awaiting = if window.counts(:awaiting_trigger, figure) { @awaiting_trigger } else { 0 }
  held + awaiting + due_for(@due.entry_list(), window, figure)
}

pub fn Tally.add(edit self, standing: Standing) {
  claim @files == old @files + 1
  claim @held == old @held + one_if(standing is :held)
  claim @awaiting_trigger == old @awaiting_trigger + one_if(standing is :awaiting_trigger)
  claim every month: YearMonth {
    @due_in(month)
      == (old self).due_in(month)
        + one_if(standing is :due(day) and day.year == month.year and day.month == month.month)
  }

  // Whichever forecast it's later used for, the file counts just where it should.
  claim every window: Window, figure: Figure {
    @figure(window, figure)
      == (old self).figure(window, figure) + one_if(window.counts(standing, figure))
  }

  @files += 1
  match standing {
    :held => @held += 1
    :awaiting_trigger => @awaiting_trigger += 1
    :due(day) => @due.get_or_insert(day.year_month(), 0) += 1
  }
}

// One line of a forecast.
pub type Line {
  pub readonly due: List<Int>,
  pub readonly held: Int = 0,
  pub readonly beyond_horizon: Int = 0,
  pub readonly files: Int = 0,
  pub readonly overdue: Int = 0,
  pub readonly awaiting_trigger: Int = 0,
}
  // No file is lost or counted twice, and no negative count could hide that.
  claim @due.sum() + @held + @beyond_horizon == @files
  claim @held >= 0 and every count in @due { count >= 0 }

  // `overdue` is part of the first month's count, and `awaiting_trigger` of `beyond_horizon`.
  claim @due.size > 0 and 0 <= @overdue <= @due[0]
  claim 0 <= @awaiting_trigger <= @beyond_horizon

pub Line is Json

pub spec fn Line.figure(self, figure: Figure) -> Int {
  match figure {
    :month(at) => @due.get(at) else 0
    :held => @held
    :beyond_horizon => @beyond_horizon
    :files => @files
    :overdue => @overdue
    :awaiting_trigger => @awaiting_trigger
  }
}

pub fn Line.empty(window: Window) -> Line {
  claim result.due.size == window.months and result.due.all(count => count == 0)
  claim result.files == 0 and result.held == 0 and result.beyond_horizon == 0
  claim every figure: Figure { result.figure(figure) == 0 }

  Line { due: List.filled(window.months, 0) }
}

pub fn Line.add(edit self, tally: Tally, window: Window) {
  require @due.size == window.months
  claim @due.size == window.months
  claim @files == old @files + tally.files and @held == old @held + tally.held
  claim every figure: Figure {
    @figure(figure) == (old self).figure(figure) + tally.figure(window, figure)
  }

  @files += tally.files
  @held += tally.held
  @awaiting_trigger += tally.awaiting_trigger
  @beyond_horizon += tally.awaiting_trigger
  entries = tally.due.entry_list()
  for done, entry in entries {
    invariant @due.size == window.months
    invariant @due.sum() + @beyond_horizon
      == (old @due).sum()
        + old @beyond_horizon
        + tally.awaiting_trigger
        + entries[..done].sum(each_entry => each_entry.value)
    invariant every at in 0..window.months {
      @due[at] == (old @due)[at] + due_for(entries[..done], window, :month(at))
    }

    invariant @overdue == old @overdue + due_for(entries[..done], window, :overdue)
    invariant @beyond_horizon
      == old @beyond_horizon
        + tally.awaiting_trigger
        + due_for(entries[..done], window, :beyond_horizon)
    invariant 0 <= @overdue <= @due[0] and @awaiting_trigger <= @beyond_horizon
    invariant every count in @due { count >= 0 }

    (offset, count) = (window.first.months_until(entry.key), entry.value)
    if offset < 0 {
      @overdue += count
      @due[0] += count
    } else if offset < window.months {
      @due[offset] += count
    } else {
      @beyond_horizon += count
    }
  }
}

pub fn Line.add_line(edit self, other: Line) {
  require @due.size == other.due.size
  claim @due.size == other.due.size
  claim every figure: Figure {
    @figure(figure) == (old self).figure(figure) + other.figure(figure)
  }

  for done, count in other.due {
    invariant every at in 0..@due.size {
      @due[at] == (old @due)[at] + if at < done { other.due[at] } else { 0 }
    }

    @due[done] += count
  }

  @held += other.held
  @beyond_horizon += other.beyond_horizon
  @files += other.files
  @overdue += other.overdue
  @awaiting_trigger += other.awaiting_trigger
}

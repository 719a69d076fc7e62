const monday = first_monday
const saturday_night = Window { opens: 5 * day + 22 * hour, length: 6 * hour }
const saturday_22 = monday + saturday_night.opens

test "work has to fit the window to the minute" {
  calendar = Calendar { windows: [saturday_night] }
  expect calendar.fits(saturday_22, 6 * hour)
  expect not calendar.fits(saturday_22, 6 * hour + 1)
  expect not calendar.fits(saturday_22 - 1, hour)
  expect calendar.next_start(saturday_22 + 1, monday + 2 * week, 6 * hour) == saturday_22 + week
}

test "a freeze that begins at midnight cuts the window short" {
  sunday = monday + 6 * day
  calendar = Calendar {
    windows: [saturday_night],
    freezes: [Freeze { start: sunday, end: sunday + day }],
  }

  expect calendar.closes_at(saturday_22, monday + week) == sunday
}

test "windows that touch are joined, even across the end of the week" {
  calendar = Calendar {
    windows: [Window { opens: 0, length: hour }, Window { opens: 6 * day, length: day }],
  }

  expect calendar.closes_at(monday - day, monday + week) == monday + hour
}

test "a calendar that's always open, and one that never is" {
  always_open = Calendar { windows: List.filled_by(7, n => Window { opens: n * day, length: day }) }
  expect always_open.closes_at(monday, 1_000_000_000_000) == 1_000_000_000_000
  expect Calendar { windows: [] }.next_start(monday, monday + week, 1) is none
}

type Hour = Int where 0 <= it < 7 * 24
type Hours = Int where 1 <= it <= 24

test "the next start is the one that a search hour by hour finds" (
  windows: List<(Hour, Hours)>,
  freezes: List<(Hour, Hours)>,
  earliest: Hour,
  length: Hours,
) {
  var is_open = List.filled(3 * 168, false)
  for (opens, hours) in windows {
    for offset in 0..hours {
      for weeks in 0..3 { is_open[(opens + offset) % 168 + weeks * 168] = true }
    }
  }

  for (start, hours) in freezes {
    for offset in 0..hours { is_open[start + offset] = false }
  }

  wait = List
    .filled_by(169, n => earliest + n)
    .find_where(start => is_open[start..start + length].all(open => open))

  calendar = Calendar {
    windows: windows.map(((opens, hours)) => Window { opens: opens * hour, length: hours * hour }),
    freezes: freezes.map(((start, hours)) => {
      Freeze { start: monday + start * hour, end: monday + (start + hours) * hour }
    }),
  }

  now = monday + earliest * hour
  expect calendar.next_start(now, now + week, length * hour) == wait.map(n => now + n * hour)
}

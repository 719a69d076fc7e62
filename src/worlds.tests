// Campaigns for tests to draw. What a customer permits is worked out here from the drawn values, a
// minute at a time, so that it shares nothing with the program's reader or its calendar.
import json
import time
import ./calendar { Minute }
import ./campaign { Campaign, Percent }
import ./campaign_file { CampaignFile, CustomerEntry, FreezeEntry, ServerEntry, VersionEntry }
import ./faults { Faults }

pub type Small = Int where 0 <= it <= 3
pub type Weekday = Int where 0 <= it <= 6
pub type Hour = Int where 0 <= it <= 23
pub type MinuteOfHour = Int where 0 <= it <= 59
pub type Hours = Int where 1 <= it <= 23
pub type Minutes = Int where 1 <= it <= 120
pub type Share = Int where 1 <= it <= 10
pub type Chance = Percent where it <= 40
pub type DayCount = Int where 0 <= it <= 20

// One thing overlaps the last, touches it, or just misses it.
pub type Gap = Int where -1 <= it <= 1

pub type Days = daily | from(Weekday, more: Weekday)

// A sequel is a second window, which opens within a minute of when the first one closes.
pub type Period =
  | all_day(Days)
  | timed(Days, opens: (Hour, MinuteOfHour), lasts: (Hours, MinuteOfHour), sequel: (Gap, Minutes)?)

// Days are counted from a Monday. A sequel is a second freeze, as it is for a window.
pub data FrozenDays { first: DayCount, more: DayCount, sequel: (Gap, Weekday)? = none }

pub type Periods = List<Period> where 1 <= it.size <= 3
pub type Freezes = List<FrozenDays> where it.size <= 2

pub data Tenant {
  size: Share,
  server: Small,
  move_minutes: Minutes,
  retreat_minutes: Minutes,
  periods: Periods,
  freezes: Freezes,
}

pub data Hardware { version: Small, extra_room: Share }

// The campaign lasts for `more_days` after its first. `one_moves` is a pattern that repeats over
// the tenants, and is optional so that plenty of campaigns have no such customer.
pub data World {
  first_day: Weekday = 0,
  more_days: DayCount = 13,
  reinstall_minutes: (Small, Minutes) = (0, 120),
  nearly_empty_percent: Percent = 25,
  is_required: [Bool; 4],
  servers: [Hardware; 4],
  tenants: List<Tenant>,
  one_moves: [Bool; 4]? = none,
}

pub data Weather { chances: [Chance; 5], max_delay: Minutes, uptime: Hours }

pub fn Weather.faults(self) -> Faults {
  Faults {
    lost_message_percent: @chances[0],
    repeated_message_percent: @chances[1],
    delayed_message_percent: @chances[2],
    max_delay_minutes: @max_delay * @max_delay,
    failed_move_percent: @chances[3],
    failed_reinstall_percent: @chances[4],
    max_overrun_percent: 50,
    hours_between_crashes: @uptime,
  }
}

const a_monday = time.Date { year: 2027, month: 3, day: 1 }
pub const weekdays: [Str; 7] = ["Mon", "Tue", "Wed", "Thu", "Fri", "Sat", "Sun"]

pub fn date(days: Int) -> time.Date { a_monday.plus_days(days) else panic("that's a date") }

pub fn midnight(days: Int) -> Minute { Int(date(days).day_number()) * 1440 }

const origin = midnight(0)

pub fn World.start(self) -> Minute { midnight(@first_day) }
pub fn World.end(self) -> Minute { midnight(@first_day + @more_days + 1) }

// Some reinstalls take more than a day.
pub fn World.reinstall_time(self) -> Int { @reinstall_minutes.0 * 500 + @reinstall_minutes.1 }

pub fn World.capacity(self, server: Int) -> Int {
  @servers[server].extra_room
    + @tenants.sum(each => if each.server == server { Int(each.size) } else { 0 })
}

pub fn World.is_one_move(self, tenant: Int) -> Bool {
  @one_moves is some(pattern) and pattern[tenant % 4]
}

// The tenant may only move once, and a required version lies between its first and the last.
pub fn World.is_stuck(self, tenant: Int) -> Bool {
  first = @servers[@tenants[tenant].server].version
  @is_one_move(tenant) and [1, 2].any(version => first < version and @is_required[version])
}

pub fn World.file(self) -> CampaignFile {
  CampaignFile {
    first_day: date(@first_day),
    last_day: date(@first_day + @more_days),
    reinstall_minutes: @reinstall_time(),
    nearly_empty_percent: @nearly_empty_percent,
    versions: List.filled_by(4, n => VersionEntry { name: "v{n}", required: @is_required[n] }),
    servers: List.filled_by(4, n => {
      ServerEntry { name: "s{n}", capacity: @capacity(n), version: "v{@servers[n].version}" }
    }),
    customers: List.filled_by(@tenants.size, n => {
      CustomerEntry { ..@tenants[n].entry("c{n}"), one_move: @is_one_move(n) }
    }),
  }
}

// The campaign goes through its file's text, as a user's does.
pub fn World.campaign(self) -> Campaign { campaign_file.parse(json.encode(@file())).0 }

pub fn Tenant.entry(self, name: Str) -> CustomerEntry {
  CustomerEntry {
    name,
    size: @size,
    server: "s{@server}",
    move_minutes: @move_minutes,
    retreat_minutes: @retreat_minutes,
    windows: @shifts().map(shift => shift.text()),
    freezes: @frozen_days()
      .map(((first, last)) => { FreezeEntry { from: date(first), to: date(last) } }),
  }
}

// One window of the file. It opens on `first_day`, and on `more_days` days after that.
data Shift { first_day: Int, more_days: Int, opens: Int, length: Int }

// `opens` may be on the next day.
fn Days.shift(self, opens: Int, length: Int) -> Shift {
  (first, more_days): (Int, Int) = match self {
    :daily => (0, 6)
    :from(first, more) => (first, more)
  }

  Shift { first_day: (first + opens / 1440) % 7, more_days, opens: opens % 1440, length }
}

fn Tenant.shifts(self) -> List<Shift> {
  var shifts = List<Shift>()
  for period in @periods {
    match period {
      :all_day(days) => shifts.push(days.shift(0, 1440))
      :timed(days, (hour, minute), (hours, minutes), sequel) => {
        opens = hour * 60 + minute
        length = hours * 60 + minutes
        shifts.push(days.shift(opens, length))
        if sequel is some((gap, more)) { shifts.push(days.shift(opens + length + gap, more)) }
      }
    }
  }

  shifts
}

fn clock(minutes: Int) -> Text { "{(minutes / 60).zero_pad(2)}:{(minutes % 60).zero_pad(2)}" }

fn Shift.text(self) -> Text {
  days: Text = match (@first_day, @more_days) {
    (0, 6) => "daily"
    (first, 0) => weekdays[first]
    (first, more) => "{weekdays[first]}-{weekdays[(first + more) % 7]}"
  }

  closes = if @length == 1440 { 1440 } else { (@opens + @length) % 1440 }
  "{days} {clock(@opens)}-{clock(closes)}"
}

// Returns the first and the last day of each freeze.
pub fn Tenant.frozen_days(self) -> List<(Int, Int)> {
  var ranges = List<(Int, Int)>()
  for FrozenDays { first, more, sequel } in @freezes {
    ranges.push((first, first + more))
    if sequel is some((gap, days)) {
      next = first + more + 1 + gap
      ranges.push((next, next + days))
    }
  }

  ranges
}

// For each minute of a campaign, these say how long the customer could stay offline from then on,
// until the campaign ends.
pub type Diary { start: Minute, by_windows: List<Int>, by_windows_and_freezes: List<Int> }

pub fn World.diary(self, tenant: Tenant) -> Diary {
  var is_open = List.filled(7 * 1440, false)
  for shift in tenant.shifts() {
    for weekday in shift.first_day..=shift.first_day + shift.more_days {
      for offset in 0..shift.length {
        is_open[(weekday * 1440 + shift.opens + offset) % is_open.size] = true
      }
    }
  }

  frozen_days = tenant.frozen_days()
  start = @start()
  size = @end() - start
  var open = List.filled(size + 1, 0), permitted = List.filled(size + 1, 0)
  for at in reverse 0..size {
    minute = start + at - origin
    if not is_open[minute % is_open.size] { continue }
    open[at] = open[at + 1] + 1
    if frozen_days.any(((first, last)) => first <= minute / 1440 <= last) { continue }
    permitted[at] = permitted[at + 1] + 1
  }

  Diary { start, by_windows: open, by_windows_and_freezes: permitted }
}

pub fn World.diaries(self) -> List<Diary> { @tenants.map(tenant => @diary(tenant)) }

pub fn Diary.window_left(self, now: Minute) -> Int { @by_windows[now - @start] }
pub fn Diary.time_left(self, now: Minute) -> Int { @by_windows_and_freezes[now - @start] }

pub fn Diary.longest_window(self) -> Int { @by_windows.max() else 0 }

pub fn Tenant.needs(self) -> Int { @move_minutes + @retreat_minutes }

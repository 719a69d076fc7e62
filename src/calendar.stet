// When a customer may be taken offline: inside its weekly maintenance windows, and outside its
// freezes.

// A time, counted in minutes from the start of 1970 in UTC.
pub type Minute = Int

pub const hour = 60
pub const day = 24 * hour
pub const week = 7 * day
const first_monday = 4 * day

// A stretch of time that comes back every week. `opens` is counted from Monday at 00:00.
pub data Window { opens: Int, length: Int } where 0 <= opens < week and 1 <= length <= day

// `end` is the first minute after the freeze.
pub data Freeze { start: Minute, end: Minute } where start < end

pub data Calendar { windows: List<Window>, freezes: List<Freeze> = [] }

spec fn Calendar.is_in_window(self, minute: Int) -> Bool {
  any window in @windows {
    (minute - first_monday - window.opens).floor_mod(week) < window.length
  }
}

// The customer may be offline during this minute.
pub spec fn Calendar.permits(self, minute: Int) -> Bool {
  @is_in_window(minute) and every freeze in @freezes { not freeze.start <= minute < freeze.end }
}

pub spec fn Calendar.permits_all(self, start: Int, end: Int) -> Bool {
  every minute in start..end { @permits(minute) }
}

// The windows are open for all of this time, though a freeze may cover it.
pub spec fn Calendar.is_open_for(self, start: Int, length: Int) -> Bool {
  every minute in start..start + length { @is_in_window(minute) }
}

pub spec fn Calendar.has_no_start(self, from: Int, before: Int, length: Int) -> Bool {
  every start in from..before { not @permits_all(start, start + length) }
}

// The work would fit the windows at `start`. As it is, it can't begin from `now` until that window
// has closed, a day has passed or it's too late to finish by `end`.
pub spec fn Calendar.loses_chance(self, now: Int, start: Int, end: Int, length: Int) -> Bool {
  now <= start
    and start + length <= end
    and @is_open_for(start, length)
    and every other in now..start + day {
      if other + length <= end and @is_open_for(start, other + length - start) {
        not @permits_all(other, other + length)
      }
    }
}

pub spec fn Calendar.is_first_opening(self, earliest: Int, start: Int, length: Int) -> Bool {
  earliest <= start
    and @is_open_for(start, length)
    and every other in earliest..start { not @is_open_for(other, length) }
}

pub spec fn Freeze.overlaps(self, start: Int, length: Int) -> Bool {
  @start < start + length and start < @end
}

fn Window.minutes_since_opening(self, now: Minute) -> Int {
  (now - first_monday - @opens).floor_mod(week)
}

fn Window.is_open(self, now: Minute) -> Bool { @minutes_since_opening(now) < @length }

// Windows that touch or overlap count as one.
fn Calendar.windows_close_at(self, now: Minute, horizon: Minute) -> Minute {
  require now <= horizon

  claim now <= result <= horizon
  claim every minute in now..result { @is_in_window(minute) }
  claim result == horizon or not @is_in_window(result)

  var until = now
  while until < min(horizon, now + week) {
    invariant now <= until and every minute in now..until { @is_in_window(minute) }

    window = @windows.first_where(each => each.is_open(until)) else return until
    until += window.length - window.minutes_since_opening(until)
  }

  // Windows that stay open for a whole week never close.
  prove every minute in now..horizon { @is_in_window(minute) } by {
    prove @is_in_window(now + (minute - now).floor_mod(week))
  }

  horizon
}

// Returns the first minute from `now` on at which the customer has to be online, or `horizon` if
// that comes sooner.
pub fn Calendar.closes_at(self, now: Minute, horizon: Minute) -> Minute {
  require now <= horizon

  claim now <= result <= horizon
  claim @permits_all(now, result)
  claim result == horizon or not @permits(result)

  var until = @windows_close_at(now, horizon)
  for freeze in @freezes {
    if now < freeze.end { until = min(until, max(freeze.start, now)) }
  }

  until
}

pub fn Calendar.fits(self, start: Minute, length: Size) -> Bool {
  claim result == @permits_all(start, start + length)

  @closes_at(start, start + length) == start + length
}

fn Freeze.is_in_the_way(self, start: Minute, length: Size) -> Bool {
  claim result == @overlaps(start, length)

  @start < start + length and start < @end
}

pub fn Calendar.is_frozen_during(self, start: Minute, length: Size) -> Bool {
  @freezes.any(freeze => freeze.is_in_the_way(start, length))
}

// Returns the first time from `earliest` to `latest` at which `length` minutes of work fit.
pub fn Calendar.next_start(self, earliest: Minute, latest: Minute, length: Size) -> Minute? {
  claim match result {
    some(start) => earliest <= start <= latest
      and @permits_all(start, start + length)
      and @has_no_start(earliest, start, length)
    none => @has_no_start(earliest, latest + 1, length)
  }

  @search(try @next_start_ignoring_freezes(earliest, length), latest, length)
}

// Every week has the same windows, so this returns none only if the work never fits.
pub fn Calendar.next_start_ignoring_freezes(self, earliest: Minute, length: Size) -> Minute? {
  claim if result is some(start) { earliest <= start and @is_open_for(start, length) }
  claim every start: Int {
    if earliest <= start and @is_open_for(start, length) {
      result is some(first) and first <= start
    }
  }

  unfrozen = Calendar { windows: @windows }
  prove every start: Int {
    if @is_open_for(start, length) {
      same_time = earliest + (start - earliest).floor_mod(week)
      unfrozen.permits_all(same_time, same_time + length)
    }
  } by {
    windows_repeat(self, start, earliest + (start - earliest).floor_mod(week), length)
  }

  unfrozen.search(earliest, earliest + week, length)
}

proof fn windows_repeat(calendar: Calendar, start: Int, other: Int, length: Int) {
  require calendar.is_open_for(start, length), (start - other).floor_mod(week) == 0
  claim calendar.is_open_for(other, length)

  prove every minute in other..other + length { calendar.is_in_window(minute) } by {
    prove calendar.is_in_window(minute + start - other)
  }
}

// Returns the freeze that takes away the next chance to do the work between `ready` and `end`. If
// several are in the way, it's the one that ends last. `ready` is only an estimate, so none is
// blamed if the calendar has time for the work between `now` and then.
//
// A chance isn't lost if the work can start later in the same window. Since a window may never
// close, that has to be less than a day later.
pub fn Calendar.blocking_freeze(
  self,
  now: Minute,
  ready: Minute,
  end: Minute,
  length: Size,
) -> Freeze? {
  // A freeze is named just if the first chance is lost, and it's in the way of that chance.
  claim every start: Int {
    if @is_first_opening(max(now, ready), start, length) {
      (result is not none) == @loses_chance(now, start, end, length)
    }
  }

  claim if result is some(freeze) {
    @freezes.has(freeze) and any start: Int {
      ready <= start and @loses_chance(now, start, end, length) and freeze.overlaps(start, length)
    }
  }

  // It's never one that the customer could get away before or during.
  claim if result is some(freeze) { now < freeze.end and @has_no_start(now, freeze.end, length) }

  start = try @next_start_ignoring_freezes(max(now, ready), length)
  if start + length > end { return none }
  last_start = @windows_close_at(start, min(end, start + day - 1 + length)) - length
  if @search(now, last_start, length) is not none { return none }

  prove every freeze in @freezes {
    if freeze.overlaps(start, length) {
      every other in start..freeze.end { not @permits_all(other, other + length) }
    }
  } by {
    freeze_blocks(self, freeze, start, length)
  }

  @freezes.filter(freeze => freeze.is_in_the_way(start, length)).max_by(freeze => freeze.end)
}

proof fn freeze_blocks(calendar: Calendar, freeze: Freeze, start: Int, length: Int) {
  require calendar.freezes.has(freeze), freeze.overlaps(start, length), length > 0
  claim calendar.has_no_start(start, freeze.end, length)

  prove every other in start..freeze.end { not calendar.permits_all(other, other + length) } by {
    prove not calendar.permits(max(other, freeze.start))
  }
}

fn Calendar.search(self, earliest: Minute, latest: Minute, length: Size) -> Minute? {
  claim match result {
    some(start) => earliest <= start <= latest
      and @permits_all(start, start + length)
      and @has_no_start(earliest, start, length)
    none => @has_no_start(earliest, latest + 1, length)
  }

  var start = earliest
  while start <= latest {
    closed = @closes_at(start, start + length)
    if closed == start + length { return start }
    start = try @next_chance(closed)
  }

  none
}

// Returns the end of the freeze that `closed` is in, or else the next opening of a window.
fn Calendar.next_chance(self, closed: Minute) -> Minute? {
  proved require not @permits(closed)

  claim match result {
    some(next) => closed < next and every minute in closed..next { not @permits(minute) }
    none => @windows.is_empty()
  }

  if @freezes.first_where(freeze => freeze.start <= closed < freeze.end) is some(freeze) {
    return freeze.end
  }

  @windows.map(window => closed + week - window.minutes_since_opening(closed)).min()
}

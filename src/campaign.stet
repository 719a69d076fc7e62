// The facts that every node is given at the start, and that never change.
import ./calendar { Calendar, Minute }

// Versions are listed oldest first, so a larger id is a newer version.
pub type VersionId = index of Campaign.versions
pub type ServerId = index of Campaign.servers
pub type CustomerId = index of Campaign.customers

// The upper limit only keeps sums from overflowing.
pub type Amount = Int where 1 <= it <= 1_000_000_000
pub type Percent = Int where 0 <= it <= 100

pub data Version { name: Text, is_required: Bool }

pub data Machine { name: Text, capacity: Amount, first_version: VersionId }

pub data Customer {
  name: Text,
  size: Amount,
  first_home: ServerId,
  move_minutes: Amount,
  retreat_minutes: Amount,
  calendar: Calendar,
  is_one_move: Bool,  // Its contract allows one outage for the whole upgrade.
}

pub data Campaign {
  start: Minute,
  end: Minute,
  versions: List<Version>,
  servers: List<Machine>,
  customers: List<Customer>,
  reinstall_minutes: Amount,
  nearly_empty_percent: Percent,
} where start < end and versions.size > 0

pub fn Customer.minutes_needed(self) -> Size { @move_minutes + @retreat_minutes }

pub fn Campaign.customer(self, id: CustomerId) -> read Customer { @customers[id] }

// Returns the first time from `earliest` on at which the customer's move and retreat would fit, or
// none if it has no such time before the campaign ends.
pub fn Campaign.next_start(self, customer: Customer, earliest: Minute) -> Minute? {
  length = customer.minutes_needed()
  customer.calendar.next_start(earliest, @end - length, length)
}

pub fn Campaign.target(self) -> VersionId {
  claim Int(result) == @versions.size - 1

  VersionId.at(@versions, @versions.size - 1)
}

pub spec fn Campaign.first_home(self, id: CustomerId) -> ServerId? {
  (try @customers.get(Int(id))).first_home
}

// A customer may stay on its version or go forward, but not past a required one.
pub spec fn Campaign.skips_nothing(self, from: VersionId, to: VersionId) -> Bool {
  from <= to and every version in 0..@versions.size {
    if @versions[version].is_required { not Int(from) < version < Int(to) }
  }
}

pub fn Campaign.allows_step(self, from: VersionId, to: VersionId) -> Bool {
  claim result == @skips_nothing(from, to)

  from <= to and every between in Int(from) + 1..Int(to) { not @versions[between].is_required }
}

// A one_move customer only leaves an older version for the last. It can't skip a required one.
pub spec fn Campaign.may_move(self, customer: Customer, from: VersionId, to: VersionId) -> Bool {
  @skips_nothing(from, to)
    and if customer.is_one_move { from < to and Int(to) == @versions.size - 1 }
}

pub fn Campaign.allows_move(self, customer: Customer, from: VersionId, to: VersionId) -> Bool {
  claim result == @may_move(customer, from, to)

  @allows_step(from, to) and (not customer.is_one_move or (from != to and to == @target()))
}

// The move reaches a version that the customer has to have. Any other is a drain, which only serves
// to empty a server.
pub spec fn Campaign.is_upgrade(self, from: VersionId, to: VersionId) -> Bool {
  from < to and (Int(to) == @versions.size - 1 or @versions.get(Int(to))?.is_required == true)
}

// Returns the furthest version that a customer can reach in one move.
pub fn Campaign.next_stop(self, from: VersionId) -> VersionId {
  claim if from <= @target() { @skips_nothing(from, result) }
  claim result == @target() or (from < result and @versions[result].is_required)

  for id: VersionId, version in @versions {
    if id > from and version.is_required { return id }
  }

  @target()
}

// The move is an upgrade, and skips no required version.
pub fn Campaign.reaches_next_stop(self, from: VersionId, to: VersionId) -> Bool {
  claim result == (@skips_nothing(from, to) and @is_upgrade(from, to))

  from < to and to == @next_stop(from)
}

// Returns the oldest version that the customer may move to, or none if it has to stay where it is.
// That's its own version, unless it has `one_move`. The newest is the next stop.
pub fn Campaign.oldest_allowed(self, customer: Customer, from: VersionId) -> VersionId? {
  claim if from <= @target() {
    match result {
      some(oldest) => @may_move(customer, from, oldest) and every to: VersionId {
        if @may_move(customer, from, to) { oldest <= to }
      }
      none => every to: VersionId { not @may_move(customer, from, to) }
    }
  }

  if not customer.is_one_move { return from }
  if @allows_move(customer, from, @target()) { @target() } else { none }
}

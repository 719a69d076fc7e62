// The rules that each server follows. A server doesn't trust the controller's picture of the
// world, which may be out of date, and so checks every order against its own state and the clock.
import ./calendar { Minute }
import ./campaign { Amount, Campaign, Customer, CustomerId, ServerId, VersionId }
import ./host_spec {
  changes_no_move, changes_only, does_its_part, holds_one_move, is_honest, is_legal_change,
  is_on_course, leaves_time_to_retreat, tracks_departures, tracks_reinstall,
}
import ./protocol { Failure, Message, Move, Reinstall, Verdict, retry_minutes }
import ./timeline { Event }

// Why a customer takes up room on this server.
pub type Stay =
  | living
  | expected(Move)
  | arriving(Move)
  | away(Move, deadline: Minute)  // It may have arrived elsewhere, or it may have to come back.
  | returning(Move, Failure)

pub data Room { size: Amount, stay: Stay }

// A failed reinstall leaves the machine blank.
pub type System = running(VersionId) | installing(Reinstall) | blank

// Work that takes the machine some time.
pub type Job = transfer(Move) | retreat(Move) | install(Reinstall)

pub type Input = message(Message) | job_done(Job) | job_failed(Job, Failure) | alarm(Move)

pub fn Input.is_for(self, id: ServerId) -> Bool {
  match self {
    :message(message) => message.recipient() == :server(id)
    :job_done(job) | :job_failed(job, _) => match job {
      :transfer(move) => move.to == id
      :retreat(move) => move.from == id
      :install(order) => order.server == id
    }
    :alarm(move) => move.to == id or move.from == id
  }
}

// Returns none if the input is about a reinstall.
pub fn Input.move(self) -> Move? {
  match self {
    :message(:reserve(move) | :reserved(move) | :transfer(move, _) | :cancel(move)) => move
    :message(:verdict(move, _) | :settled(move, _)) | :alarm(move) => move
    :job_done(job) | :job_failed(job, _) => if job is :transfer(move) | :retreat(move) {
      move
    } else {
      none
    }
    :message(:reinstall(_) | :reinstall_ended(_, _)) => none
  }
}

pub data Reaction {
  send: Message? = none,
  job: Job? = none,
  alarm: (Minute, Move)? = none,
  event: Event? = none,
}

// All of this survives a crash. Jobs and alarms don't.
pub type Host {
  pub readonly id: ServerId,
  pub readonly capacity: Amount,
  pub readonly system: System,
  pub readonly rooms: Map<CustomerId, Room>,
  // The customers that have left since the last reinstall, and so may not come back.
  pub readonly departed: Set<CustomerId> = Set(),
  // These three let the server recognize a message that's repeated or late.
  pub readonly answered: Set<Move> = Set(),
  pub readonly verdicts: Map<Move, Verdict> = Map(),
  pub readonly last_reinstall: Int = 0,
}
  claim @rooms.values().sum(room => room.size) <= @capacity
  claim @system is :running(_) or @rooms.is_empty()
  claim every customer in @departed { not @rooms.has(customer) }

pub fn Host.new(campaign: Campaign, id: ServerId) -> Host {
  claim result.id == id and result.verdicts.is_empty() and result.departed.is_empty()
  claim result.capacity == campaign.servers[id].capacity
  claim result.system == :running(campaign.servers[id].first_version)
  claim every customer: CustomerId {
    if campaign.first_home(customer) == id {
      result.rooms.get(customer) is some(room)
        and room.stay is :living
        and room.size == campaign.customers[customer].size
    } else {
      not result.rooms.has(customer)
    }
  }

  machine = campaign.servers[id]
  var rooms = Map<CustomerId, Room>()
  for customer_id: CustomerId, customer in campaign.customers {
    invariant every other: CustomerId {
      if Int(other) < customer_id and campaign.first_home(other) == id {
        rooms.get(other) == Room { size: campaign.customers[other].size, stay: :living }
      } else {
        not rooms.has(other)
      }
    }

    if customer.first_home == id {
      rooms[customer_id] = Room { size: customer.size, stay: :living }
    }
  }

  if total_size(rooms) > machine.capacity {
    panic("a campaign's file is checked for overloaded servers")
  }

  Host { id, capacity: machine.capacity, system: :running(machine.first_version), rooms }
}

fn total_size(rooms: Map<CustomerId, Room>) -> Int { rooms.values().sum(room => Int(room.size)) }

pub fn Host.load(self) -> Int { total_size(@rooms) }

pub fn Host.stay(self, customer: CustomerId) -> Stay? { @rooms.get(customer)?.stay }

// Returns none while the machine is blank or being reinstalled.
pub fn Host.version(self) -> VersionId? {
  if @system is :running(version) { version } else { none }
}

// Returns the inputs that the server has to handle after a crash, to make up for the jobs and
// alarms that it lost.
pub fn Host.recovery(self) -> List<Input> {
  if @system is :installing(order) { return [:job_failed(:install(order), :crashed)] }

  @rooms.values().filter_map(room => match room.stay {
    :living | :expected(_) => none
    :arriving(move) => Input.job_failed(:transfer(move), :crashed)
    :away(move, _) => Input.alarm(move)
    :returning(move, _) => Input.job_failed(:retreat(move), :crashed)
  })
}

pub fn Host.handle(edit self, campaign: Campaign, now: Minute, input: Input) -> Reaction {
  require input.is_for(@id)

  // A customer goes offline only for a move that fits its window, skips no required version and
  // keeps to any `one_move`.
  claim every id: CustomerId {
    if (old self).stay(id) == :living and @stay(id) != :living {
      @stay(id) is some(:away(move, deadline))
        and leaves_time_to_retreat(campaign.customer(id), now, deadline)
        and @system is :running(version)
        and campaign.may_move(campaign.customer(id), version, move.version)
    }
  }

  // Nobody is drained off a server that a one_move customer may yet be left on.
  claim every id: CustomerId {
    if (old self).stay(id) == :living and @stay(id) is some(:away(move, _)) {
      not holds_one_move(campaign, old self)
        or (@system is :running(version) and campaign.is_upgrade(version, move.version))
    }
  }

  // Room is counted at the customer's real size, against a capacity that doesn't change.
  claim @capacity == old @capacity
  claim every id, room in @rooms {
    room.size
      == if (old @rooms).get(id) is some(before) { before.size } else { campaign.customer(id).size }
  }

  // The software is only touched while the server holds no room for anybody.
  claim if @system != old @system or result.job is some(:install(_)) {
    (old @rooms).is_empty() and @rooms.is_empty()
  }

  // Nobody is taken in until a reinstall has ended well.
  claim tracks_reinstall(input, old self, self, result.job)

  // A customer that has left is kept out until then, and no longer.
  claim tracks_departures(old self, self)

  // A transfer starts only if its estimate fits before the deadline, and is given up then.
  claim if result.job is some(:transfer(move)) {
    input is :message(:transfer(_, deadline))
      and now + campaign.customer(move.customer).move_minutes <= deadline
      and result.alarm == (deadline, move)
  }

  claim if input is :alarm(move) and move.to == @id { @stay(move.customer) != :arriving(move) }

  // The claims above would also hold of a server that refused everything.
  claim does_its_part(campaign, now, input, old self, self, result)

  // What the other servers rely on, as src/handover.stet shows.
  claim @id == old @id
  claim if input.move() is some(move) {
    changes_only(move, old self, self)
      and is_legal_change(move, input, old self, self)
      and is_honest(move, self, result.send)
  } else {
    changes_no_move(old self, self) and result.send is none | some(:reinstall_ended(_, _))
  }

  claim every id: CustomerId {
    if is_on_course(campaign, old self, id) { is_on_course(campaign, self, id) }
  }

  match input {
    :message(message) => @receive(campaign, now, message)
    :job_done(:transfer(move)) => @finish_transfer(move, :arrived)
    :job_failed(:transfer(move), failure) => @finish_transfer(move, :failed(failure))
    :job_done(:retreat(move)) => @finish_retreat(move)
    :job_failed(:retreat(move), _) => Reaction { job: :retreat(move) }
    :job_done(:install(order)) => @finish_reinstall(order, none)
    :job_failed(:install(order), failure) => @finish_reinstall(order, failure)
    :alarm(move) if move.to == @id => @finish_transfer(move, :failed(:out_of_time))
    :alarm(move) => @ask_for_transfer(now, move)
  }
}

fn Host.receive(edit self, campaign: Campaign, now: Minute, message: Message) -> Reaction {
  if message is :reserve(move) | :transfer(move, _) | :cancel(move)
      and @verdicts.get(move) is some(verdict) {
    return Reaction { send: :verdict(move, verdict) }
  }

  match message {
    :reserve(move) => @reserve(campaign, move)
    :reserved(move) => @start_move(campaign, now, move)
    :transfer(move, deadline) => @start_transfer(campaign, now, move, deadline)
    :cancel(move) => @cancel(move)
    :verdict(move, verdict) => @follow_verdict(move, verdict)
    :reinstall(order) => @start_reinstall(order)
    :settled(_, _) | :reinstall_ended(_, _) => panic("that message is for the controller")
  }
}

fn Host.set_stay(edit self, customer: CustomerId, stay: Stay) { @rooms[customer].stay = stay }

// The destination's side of a move.

fn Host.reserve(edit self, campaign: Campaign, move: Move) -> Reaction {
  match @stay(move.customer) {
    some(:expected(current)) if current == move => Reaction { send: :reserved(move) }
    some(:arriving(current)) if current == move => Reaction {}
    some(_) => @refuse(move)
    none => {
      size = campaign.customers[move.customer].size
      if @version() != move.version or @load() + size > @capacity { return @refuse(move) }
      if @departed.has(move.customer) { return @refuse(move) }
      @rooms[move.customer] = Room { size, stay: :expected(move) }
      Reaction { send: :reserved(move) }
    }
  }
}

fn Host.refuse(edit self, move: Move) -> Reaction {
  @verdicts[move] = :failed(:refused)
  Reaction { send: :verdict(move, :failed(:refused)) }
}

fn Host.cancel(edit self, move: Move) -> Reaction {
  if @stay(move.customer) != :expected(move) { return Reaction {} }
  @decide(move, :failed(:canceled))
}

fn Host.start_transfer(
  edit self,
  campaign: Campaign,
  now: Minute,
  move: Move,
  deadline: Minute,
) -> Reaction {
  if @stay(move.customer) != :expected(move) { return Reaction {} }
  if now + campaign.customers[move.customer].move_minutes > deadline {
    return @decide(move, :failed(:out_of_time))
  }

  @set_stay(move.customer, :arriving(move))
  Reaction { job: :transfer(move), alarm: (deadline, move) }
}

fn Host.finish_transfer(edit self, move: Move, verdict: Verdict) -> Reaction {
  if @stay(move.customer) != :arriving(move) { return Reaction {} }
  @decide(move, verdict)
}

fn Host.decide(edit self, move: Move, verdict: Verdict) -> Reaction {
  @verdicts[move] = verdict
  if verdict is :arrived {
    @set_stay(move.customer, :living)
    return Reaction { send: :verdict(move, verdict), event: :arrived(move) }
  }

  _ = @rooms.swap_remove(move.customer)
  Reaction { send: :verdict(move, verdict) }
}

// The source's side of a move.

fn Host.start_move(edit self, campaign: Campaign, now: Minute, move: Move) -> Reaction {
  if @deadline(move) is not none { return Reaction {} }
  if @answered.has(move) { return Reaction { send: :cancel(move) } }

  @answered.add(move)
  if not @may_start(campaign, now, move) {
    return Reaction { send: :cancel(move), event: :move_canceled(move) }
  }

  // The destination has to give up while there's still time to retreat.
  customer = campaign.customers[move.customer]
  window_end = customer.calendar.closes_at(now, campaign.end)
  @set_stay(move.customer, :away(move, window_end - customer.retreat_minutes))
  version = @version() else panic("a server with customers is running")
  Reaction { ..@ask_for_transfer(now, move), event: :move_started(move, version, window_end) }
}

fn Host.may_start(self, campaign: Campaign, now: Minute, move: Move) -> Bool {
  customer = campaign.customers[move.customer]
  @stay(move.customer) == :living
    and @system is :running(version)
    and campaign.allows_move(customer, version, move.version)
    and not @must_wait_for_one_move(campaign, version, move.version)
    and now + customer.minutes_needed() <= campaign.end
    and customer.calendar.fits(now, customer.minutes_needed())
}

// A drain waits while a one_move customer has room here. That customer may never get away, and then
// the server wouldn't be emptied, and the drain's outage would have been for nothing.
fn Host.must_wait_for_one_move(self, campaign: Campaign, from: VersionId, to: VersionId) -> Bool {
  not campaign.reaches_next_stop(from, to)
    and @rooms.any((id, _) => campaign.customers[id].is_one_move)
}

// Returns none unless this server is waiting for the move's verdict.
fn Host.deadline(self, move: Move) -> Minute? {
  if @stay(move.customer) is some(:away(current, deadline)) and current == move {
    deadline
  } else {
    none
  }
}

// The destination answers a repeated request with its verdict, once it has one.
fn Host.ask_for_transfer(self, now: Minute, move: Move) -> Reaction {
  deadline = @deadline(move) else return Reaction {}
  Reaction { send: :transfer(move, deadline), alarm: (now + retry_minutes, move) }
}

fn Host.follow_verdict(edit self, move: Move, verdict: Verdict) -> Reaction {
  if @stay(move.customer) is some(:returning(current, _)) and current == move { return Reaction {} }
  if @deadline(move) is none { return Reaction { send: :settled(move, verdict) } }

  match verdict {
    :arrived => {
      _ = @rooms.swap_remove(move.customer)
      @departed.add(move.customer)
      Reaction { send: :settled(move, verdict), event: :released(move) }
    }
    :failed(failure) => {
      @set_stay(move.customer, :returning(move, failure))
      Reaction { job: :retreat(move), event: :retreat_started(move, failure) }
    }
  }
}

fn Host.finish_retreat(edit self, move: Move) -> Reaction {
  some(:returning(current, failure)) = @stay(move.customer) else return Reaction {}
  if current != move { return Reaction {} }
  @set_stay(move.customer, :living)
  Reaction { send: :settled(move, :failed(failure)), event: :returned(move) }
}

// Reinstalling.

fn Host.start_reinstall(edit self, order: Reinstall) -> Reaction {
  if @system is :installing(_) { return Reaction {} }

  // An order that was refused stays refused, since the controller may have made other plans.
  is_new = order.number > @last_reinstall
  @last_reinstall = max(@last_reinstall, order.number)
  if not is_new or not @rooms.is_empty() {
    return Reaction { send: :reinstall_ended(order, @version()) }
  }

  @system = :installing(order)
  Reaction { job: :install(order), event: :reinstall_started(order) }
}

fn Host.finish_reinstall(edit self, order: Reinstall, failure: Failure?) -> Reaction {
  if @system != :installing(order) { return Reaction {} }
  if failure is some(cause) {
    @system = :blank
    return Reaction { send: :reinstall_ended(order, none), event: :reinstall_failed(order, cause) }
  }

  @system = :running(order.version)
  @departed = Set()
  Reaction { send: :reinstall_ended(order, order.version), event: :reinstalled(order) }
}

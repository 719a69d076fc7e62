// The rules that each server follows. A server doesn't trust the controller's picture of the
// world, which may be out of date, and so checks every order against its own state and the clock.
import ./calendar { Minute }
import ./campaign { Amount, Campaign, CustomerId, ServerId, VersionId }
import ./protocol { Failure, Message, Move, Verdict, retry_minutes }
import ./timeline { Event }

// Why a customer takes up room on this server.
pub type Stay =
  | living
  | expected(Move)
  | arriving(Move)
  | away(Move, deadline: Minute)  // It may have arrived elsewhere, or it may have to come back.
  | returning(Move, Failure)

pub data Room { size: Amount, stay: Stay }

// Work that takes the machine some time.
pub type Job = transfer(Move) | retreat(Move)

pub type Input = message(Message) | job_done(Job) | job_failed(Job, Failure) | alarm(Move)

pub data Reaction {
  send: Message? = none,
  job: Job? = none,
  alarm: (Minute, Move)? = none,
  event: Event? = none,
}

pub type Host {
  pub readonly id: ServerId,
  pub readonly capacity: Amount,
  pub readonly version: VersionId,
  pub readonly rooms: Map<CustomerId, Room>,
  // These two let the server recognize a message that's repeated or late.
  pub readonly answered: Set<Move> = Set(),
  pub readonly verdicts: Map<Move, Verdict> = Map(),
}
  claim @rooms.values().sum(room => room.size) <= @capacity

pub fn Host.new(campaign: Campaign, id: ServerId) -> Host {
  machine = campaign.servers[id]
  var rooms = Map<CustomerId, Room>()
  for customer_id: CustomerId, customer in campaign.customers {
    if customer.first_home == id {
      rooms[customer_id] = Room { size: customer.size, stay: :living }
    }
  }

  if load(rooms) > machine.capacity { panic("a campaign's file is checked for overloaded servers") }
  Host { id, capacity: machine.capacity, version: machine.first_version, rooms }
}

fn load(rooms: Map<CustomerId, Room>) -> Int { rooms.values().sum(room => Int(room.size)) }

pub fn Host.stay(self, customer: CustomerId) -> Stay? { @rooms.get(customer)?.stay }

pub fn Host.handle(edit self, campaign: Campaign, now: Minute, input: Input) -> Reaction {
  require input is not :message(message) or message.recipient() == :server(@id)

  match input {
    :message(message) => @receive(campaign, now, message)
    :job_done(:transfer(move)) => @finish_transfer(move, :arrived)
    :job_failed(:transfer(move), failure) => @finish_transfer(move, :failed(failure))
    :job_done(:retreat(move)) => @finish_retreat(move)
    :job_failed(:retreat(move), _) => Reaction { job: :retreat(move) }
    :alarm(move) if move.to == @id => @finish_transfer(move, :failed(:out_of_time))
    :alarm(move) => @ask_for_transfer(now, move)
  }
}

fn Host.receive(edit self, campaign: Campaign, now: Minute, message: Message) -> Reaction {
  if message is :reserve(move) | :transfer(move, _) | :cancel(move)
      and @verdicts.get(move) is some(verdict) {
    return Reaction { send: :verdict(move, verdict) }
  }

  match message {
    :reserve(move) => @reserve(campaign, move)
    :reserved(move) => @start_move(campaign, now, move)
    :transfer(move, deadline) => @start_transfer(campaign, now, move, deadline)
    :cancel(move) => @cancel(move)
    :verdict(move, verdict) => @follow_verdict(move, verdict)
    :settled(_, _) => panic("that message is for the controller")
  }
}

fn Host.set_stay(edit self, customer: CustomerId, stay: Stay) { @rooms[customer].stay = stay }

// The destination's side of a move.

fn Host.reserve(edit self, campaign: Campaign, move: Move) -> Reaction {
  match @stay(move.customer) {
    some(:expected(current)) if current == move => Reaction { send: :reserved(move) }
    some(:arriving(current)) if current == move => Reaction {}
    some(_) => @refuse(move)
    none => {
      size = campaign.customers[move.customer].size
      if @version != move.version or load(@rooms) + size > @capacity { return @refuse(move) }
      @rooms[move.customer] = Room { size, stay: :expected(move) }
      Reaction { send: :reserved(move) }
    }
  }
}

fn Host.refuse(edit self, move: Move) -> Reaction {
  @verdicts[move] = :failed(:refused)
  Reaction { send: :verdict(move, :failed(:refused)) }
}

fn Host.cancel(edit self, move: Move) -> Reaction {
  if @stay(move.customer) != :expected(move) { return Reaction {} }
  @decide(move, :failed(:canceled))
}

fn Host.start_transfer(
  edit self,
  campaign: Campaign,
  now: Minute,
  move: Move,
  deadline: Minute,
) -> Reaction {
  if @stay(move.customer) != :expected(move) { return Reaction {} }
  if now + campaign.customers[move.customer].move_minutes > deadline {
    return @decide(move, :failed(:out_of_time))
  }

  @set_stay(move.customer, :arriving(move))
  Reaction { job: :transfer(move), alarm: (deadline, move) }
}

fn Host.finish_transfer(edit self, move: Move, verdict: Verdict) -> Reaction {
  if @stay(move.customer) != :arriving(move) { return Reaction {} }
  @decide(move, verdict)
}

fn Host.decide(edit self, move: Move, verdict: Verdict) -> Reaction {
  @verdicts[move] = verdict
  if verdict is :arrived {
    @set_stay(move.customer, :living)
    return Reaction { send: :verdict(move, verdict), event: :arrived(move) }
  }

  _ = @rooms.swap_remove(move.customer)
  Reaction { send: :verdict(move, verdict) }
}

// The source's side of a move.

fn Host.start_move(edit self, campaign: Campaign, now: Minute, move: Move) -> Reaction {
  if @deadline(move) is not none { return Reaction {} }
  if @answered.has(move) { return Reaction { send: :cancel(move) } }

  @answered.add(move)
  if not @may_start(campaign, now, move) {
    return Reaction { send: :cancel(move), event: :move_canceled(move) }
  }

  // The destination has to give up while there's still time to retreat.
  customer = campaign.customers[move.customer]
  window_end = customer.calendar.closes_at(now, campaign.end)
  @set_stay(move.customer, :away(move, window_end - customer.retreat_minutes))
  Reaction { ..@ask_for_transfer(now, move), event: :move_started(move, @version, window_end) }
}

fn Host.may_start(self, campaign: Campaign, now: Minute, move: Move) -> Bool {
  customer = campaign.customers[move.customer]
  @stay(move.customer) == :living
    and campaign.allows_step(@version, move.version)
    and now + customer.minutes_needed() <= campaign.end
    and customer.calendar.fits(now, customer.minutes_needed())
}

// Returns none unless this server is waiting for the move's verdict.
fn Host.deadline(self, move: Move) -> Minute? {
  if @stay(move.customer) is some(:away(current, deadline)) and current == move {
    deadline
  } else {
    none
  }
}

// The destination answers a repeated request with its verdict, once it has one.
fn Host.ask_for_transfer(self, now: Minute, move: Move) -> Reaction {
  deadline = @deadline(move) else return Reaction {}
  Reaction { send: :transfer(move, deadline), alarm: (now + retry_minutes, move) }
}

fn Host.follow_verdict(edit self, move: Move, verdict: Verdict) -> Reaction {
  if @stay(move.customer) is some(:returning(current, _)) and current == move { return Reaction {} }
  if @deadline(move) is none { return Reaction { send: :settled(move, verdict) } }

  match verdict {
    :arrived => {
      _ = @rooms.swap_remove(move.customer)
      Reaction { send: :settled(move, verdict), event: :released(move) }
    }
    :failed(failure) => {
      @set_stay(move.customer, :returning(move, failure))
      Reaction { job: :retreat(move), event: :retreat_started(move, failure) }
    }
  }
}

fn Host.finish_retreat(edit self, move: Move) -> Reaction {
  some(:returning(current, failure)) = @stay(move.customer) else return Reaction {}
  if current != move { return Reaction {} }
  @set_stay(move.customer, :living)
  Reaction { send: :settled(move, :failed(failure)), event: :returned(move) }
}

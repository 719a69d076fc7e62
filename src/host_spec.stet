// The terms in which a server's claims are written.
import ./calendar { Minute }
import ./campaign { Campaign, Customer, CustomerId }
import ./host { Host, Input, Job, Reaction }
import ./protocol { Message, Move }

pub spec fn leaves_time_to_retreat(customer: Customer, now: Minute, deadline: Minute) -> Bool {
  now + customer.move_minutes <= deadline
    and customer.calendar.permits_all(now, deadline + customer.retreat_minutes)
}

pub spec fn holds_one_move(campaign: Campaign, host: Host) -> Bool {
  any id: CustomerId {
    host.rooms.has(id) and campaign.customers.get(Int(id))?.is_one_move == true
  }
}

// A customer's move takes it to the version that it names, which is one that it may move to.
pub spec fn is_on_course(campaign: Campaign, host: Host, customer: CustomerId) -> Bool {
  match host.stay(customer) {
    some(:expected(move) | :arriving(move)) => host.system == :running(move.version)
    some(:away(move, _)) => host.system is :running(version)
      and campaign.customers.get(Int(customer)) is some(mover)
      and campaign.may_move(mover, version, move.version)
    some(:living | :returning(_, _)) | none => true
  }
}

pub spec fn changes_no_move(before: Host, after: Host) -> Bool {
  identical(
    (after.rooms, after.answered, after.verdicts),
    (before.rooms, before.answered, before.verdicts),
  )
}

pub spec fn changes_only(move: Move, before: Host, after: Host) -> Bool {
  (every customer: CustomerId {
    customer == move.customer or after.rooms.get(customer) == before.rooms.get(customer)
  })
    and (every other: Move {
      other == move or after.verdicts.get(other) == before.verdicts.get(other)
    })
    and (every other: Move {
      if before.answered.has(other) { after.answered.has(other) }
    })
}

// The protocol as a state machine: each way that one input may change a customer's stay.
pub spec fn is_legal_change(move: Move, input: Input, before: Host, after: Host) -> Bool {
  was = before.stay(move.customer)
  now = after.stay(move.customer)
  verdict = after.verdicts.get(move)
  if verdict != before.verdicts.get(move) {
    return move.to == after.id and match verdict {
      some(:arrived) =>
        was == :arriving(move) and now == :living and input is :job_done(:transfer(_))
      some(:failed(:refused)) if now == was =>
        before.verdicts.get(move) is none and was != :expected(move) and was != :arriving(move)
      some(:failed(_)) => (was == :expected(move) or was == :arriving(move)) and now is none
      none => false
    }
  }

  now == was or match (was, now) {
    (none, some(:expected(next))) => next == move and move.to == after.id and verdict is none
    (some(:expected(last)), some(:arriving(next))) =>
      last == move and next == move and input is :message(:transfer(_, _))
    (some(:living), some(:away(next, _))) => next == move
      and move.from == after.id
      and not before.answered.has(move)
      and after.answered.has(move)
    (some(:away(last, _)), none) => last == move and input is :message(:verdict(_, :arrived))
    (some(:away(last, _)), some(:returning(_, _))) =>
      last == move and input is :message(:verdict(_, :failed(_)))
    (some(:returning(last, _)), some(:living)) => last == move and input is :job_done(:retreat(_))
    // This can't come up, since a customer is only arriving until there's a verdict.
    (some(:arriving(last)), _) => last == move and verdict is not none
    else => false
  }
}

// A server is out of use from the start of a reinstall until that job ends, and has the new version
// only if the job succeeded.
pub spec fn tracks_reinstall(input: Input, before: Host, after: Host, job: Job?) -> Bool {
  if job is some(:install(order)) {
    return before.system is not :installing(_) and after.system == :installing(order)
  }

  after.system == match input {
    :job_done(:install(order)) if before.system == :installing(order) => :running(order.version)
    :job_failed(:install(order), _) if before.system == :installing(order) => :blank
    else => before.system
  }
}

// A server remembers just the customers whose room it has given up, until a reinstall succeeds.
pub spec fn tracks_departures(before: Host, after: Host) -> Bool {
  if before.system is :installing(_) and after.system is :running(_) {
    return after.departed.is_empty()
  }

  every customer: CustomerId {
    has_just_left = before.stay(customer) is some(:away(_, _)) and after.stay(customer) is none
    after.departed.has(customer) == (before.departed.has(customer) or has_just_left)
  }
}

// A server takes each step of a move or a reinstall that the rules allow.
pub spec fn does_its_part(
  campaign: Campaign,
  now: Minute,
  input: Input,
  before: Host,
  after: Host,
  reaction: Reaction,
) -> Bool {
  move = input.move() else {
    :message(:reinstall(order)) = input else return true
    is_free = before.rooms.is_empty() and before.system is not :installing(_)
    return not is_free or order.number <= before.last_reinstall or reaction.job == :install(order)
  }

  customer = campaign.customers.get(Int(move.customer)) else return true
  stay = after.stay(move.customer)
  match (input, before.stay(move.customer)) {
    (:message(:reserve(_)), none) if can_take(before, move, customer) =>
      stay == :expected(move) and reaction.send == :reserved(move)
    (:message(:reserved(_)), some(:living)) if can_send(campaign, now, before, move, customer) =>
      stay is some(:away(_, deadline)) and reaction.send == :transfer(move, deadline)
    (:message(:transfer(_, deadline)), some(:expected(current)))
      if current == move
        and not before.verdicts.has(move)
        and now + customer.move_minutes <= deadline =>
          stay == :arriving(move) and reaction.job == :transfer(move)
    (:job_done(:transfer(_)), some(:arriving(current))) if current == move =>
      stay == :living and reaction.send == :verdict(move, :arrived)
    (:message(:verdict(_, :arrived)), some(:away(current, _))) if current == move =>
      stay is none and reaction.send == :settled(move, :arrived)
    (:message(:verdict(_, :failed(failure))), some(:away(current, _))) if current == move =>
      stay == :returning(move, failure) and reaction.job == :retreat(move)
    (:job_done(:retreat(_)), some(:returning(current, failure))) if current == move =>
      stay == :living and reaction.send == :settled(move, :failed(failure))
    else => true
  }
}

spec fn can_take(host: Host, move: Move, customer: Customer) -> Bool {
  not host.verdicts.has(move)
    and not host.departed.has(move.customer)
    and host.system == :running(move.version)
    and host.rooms.values().sum(room => room.size) + customer.size <= host.capacity
}

spec fn can_send(
  campaign: Campaign,
  now: Minute,
  host: Host,
  move: Move,
  customer: Customer,
) -> Bool {
  end = now + customer.move_minutes + customer.retreat_minutes
  not host.answered.has(move)
    and host.system is :running(version)
    and campaign.may_move(customer, version, move.version)
    and (campaign.is_upgrade(version, move.version) or not holds_one_move(campaign, host))
    and end <= campaign.end
    and customer.calendar.permits_all(now, end)
}

// A server only reports a verdict that it has recorded, or asks for a transfer that it's awaiting.
pub spec fn is_honest(move: Move, host: Host, message: Message?) -> Bool {
  match message {
    some(:verdict(about, verdict)) =>
      about == move and move.to == host.id and host.verdicts.get(move) == verdict
    some(:transfer(about, deadline)) =>
      about == move and host.stay(move.customer) == :away(move, deadline)
    else => true
  }
}

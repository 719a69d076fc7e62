// A proof that the servers, together, never lose a customer, run it in two places, take it past a
// required version, move it twice against its contract or bring it back to a server that it left.
//
// A Cluster runs the real servers against a worse world than the simulator's: the controller may
// order anything, any message that was ever sent may arrive at any time or never, and any job or
// alarm may end or ring at any time. That covers crashes too, since a server recovers by handling
// such inputs. The program doesn't use this module.
import ./calendar { Minute }
import ./campaign { Campaign, CustomerId, ServerId, VersionId }
import ./host { Host, Input, Stay }
import ./host_spec { changes_only, is_legal_change, is_on_course, tracks_departures }
import ./protocol { Message, Move, Verdict }

type Hosts = Map<ServerId, Host>

// `homes` has the server on which each customer was last online. `former_homes` has those that it
// was online on before, until they've been reinstalled.
pub type Cluster {
  campaign: Campaign,
  hosts: Hosts,
  sent: Set<Message>,
  homes: Map<CustomerId, ServerId>,
  former_homes: Set<(CustomerId, ServerId)> = Set(),
}
  claim every customer, home in @homes { not @former_homes.has((customer, home)) }
  claim every id: ServerId, customer: CustomerId {
    if @former_homes.has((customer, id)) { is_kept_out(@hosts, id, customer) }
  }
  claim every id, host in @hosts { host.id == id }
  claim every id: ServerId, customer: CustomerId { is_backed(@hosts, id, customer) }
  claim every message in @sent { is_truthful(@hosts, message) }
  claim every move: Move { was_asked_for(@hosts, move) }
  claim every id: ServerId, customer: CustomerId {
    is_responsible(@hosts, id, customer) == (@homes.get(customer) == id)
  }
  claim every id: ServerId, customer: CustomerId {
    if @hosts.get(id) is some(host) { is_on_course(@campaign, host, customer) }
  }

pub fn Cluster.new(campaign: Campaign) -> Cluster {
  require campaign.customers.all(customer => Int(customer.first_home) < campaign.servers.size)

  claim every customer: CustomerId { result.homes.get(customer) == campaign.first_home(customer) }

  var hosts = Hosts(), homes = Map<CustomerId, ServerId>()
  for id: ServerId, _ in campaign.servers {
    invariant every other, host in hosts { host.id == other and host.verdicts.is_empty() }
    invariant every other: ServerId, customer: CustomerId {
      stay_at(hosts, other, customer)
        == if Int(other) < id and campaign.first_home(customer) == other {
          some(Stay.living)
        } else {
          none
        }
    }

    hosts[id] = Host(campaign, id)
  }

  for id: CustomerId, customer in campaign.customers {
    invariant every other: CustomerId {
      homes.get(other) == if Int(other) < id { campaign.first_home(other) } else { none }
    }

    homes[id] = customer.first_home
  }

  Cluster { campaign, hosts, sent: Set(), homes }
}

pub fn Cluster.step(edit self, now: Minute, id: ServerId, input: Input) {
  // Every customer still has a home, on a version that skips no required one.
  claim every customer, home in old @homes {
    version_at(old @hosts, home) is some(earlier)
      and @homes.get(customer) is some(new_home)
      and version_at(@hosts, new_home) is some(later)
      and @campaign.skips_nothing(earlier, later)
  }

  // A one_move customer either stays as it is, or goes from an older version to the last. So it
  // changes its home once at most.
  claim every customer, home in old @homes {
    if @campaign.customers.get(Int(customer)) is some(mover) and mover.is_one_move {
      last = @campaign.versions.size - 1
      version_at(old @hosts, home) is some(earlier)
        and @homes.get(customer) is some(new_home)
        and version_at(@hosts, new_home) is some(later)
        and if new_home == home { later == earlier } else { Int(earlier) < Int(later) == last }
    }
  }

  prove every customer, home in @homes { version_at(@hosts, home) is not none } by {
    a_home_keeps_its_room(self, customer, home)
  }

  if not input.is_for(id) or not is_possible(@sent, input) { return }
  spec was = self
  var host = copy @hosts.get(id) else return
  was_installing = host.system is :installing(_)
  reaction = host.handle(@campaign, now, input)
  @hosts[id] = host
  if reaction.send is some(message) { @sent.add(message) }
  if was_installing and host.system is :running(_) {
    @former_homes.retain(((_, server)) => server != id)
  }

  move = input.move() else return
  if host.stay(move.customer) == :living {
    if @homes.get(move.customer) is some(home) and home != id {
      @former_homes.add((move.customer, home))
    }

    @homes[move.customer] = id
  }

  spec step = Step { before: was.hosts, after: @hosts, id, input, move }
  prove step.is_legal()
  prove every server: ServerId, customer: CustomerId { is_backed(@hosts, server, customer) } by {
    stays_backed(step, server, customer)
  }

  prove every message in was.sent { is_truthful(@hosts, message) } by {
    stays_truthful(step, message)
  }

  prove every other: Move { was_asked_for(@hosts, other) } by { stays_asked_for(step, other) }
  prove every server: ServerId, customer: CustomerId {
    is_responsible(@hosts, server, customer) == (@homes.get(customer) == server)
  } by {
    one_stays_responsible(step, server, customer, was.homes.get(customer))
  }

  prove every server: ServerId, customer: CustomerId {
    if is_kept_out(was.hosts, server, customer) { is_kept_out(@hosts, server, customer) }
  } by {
    stays_kept_out(step, server, customer)
  }

  // A server that held room for anybody still has its version.
  prove every server: ServerId {
    if was.hosts.get(server) is some(before) and not before.rooms.is_empty() {
      version_at(@hosts, server) == version_at(was.hosts, server)
    }
  }

  // A home only changes by a move that the customer may make.
  prove if @homes.get(move.customer) != was.homes.get(move.customer) {
    was.homes.get(move.customer) == move.from
      and is_awaited(was.hosts, move)
      and version_at(@hosts, id) == move.version
      and version_at(was.hosts, move.from) is some(earlier)
      and @campaign.skips_nothing(earlier, move.version)
  }
}

pub proof fn nobody_is_online_twice(
  cluster: Cluster,
  customer: CustomerId,
  a: ServerId,
  b: ServerId,
) {
  require stay_at(cluster.hosts, a, customer) == :living,
    stay_at(cluster.hosts, b, customer) == :living
  claim a == b
}

// So a home is never blank, or being reinstalled.
pub proof fn a_home_keeps_its_room(cluster: Cluster, customer: CustomerId, home: ServerId) {
  require cluster.homes.get(customer) == home
  claim cluster.hosts.get(home) is some(host)
    and host.rooms.has(customer)
    and host.system is :running(_)
}

spec fn version_at(hosts: Hosts, id: ServerId) -> VersionId? {
  if (try hosts.get(id)).system is :running(version) { version } else { none }
}

spec fn stay_at(hosts: Hosts, id: ServerId, customer: CustomerId) -> Stay? {
  (try (try hosts.get(id)).rooms.get(customer)).stay
}

spec fn verdict_on(hosts: Hosts, move: Move) -> Verdict? {
  (try hosts.get(move.to)).verdicts.get(move)
}

spec fn is_answered(hosts: Hosts, move: Move) -> Bool {
  hosts.get(move.from) is some(source) and source.answered.has(move)
}

spec fn is_awaited(hosts: Hosts, move: Move) -> Bool {
  stay_at(hosts, move.from, move.customer) is some(:away(current, _)) and current == move
}

// The customer is online on this server, or would come back to it if its move failed.
spec fn is_responsible(hosts: Hosts, id: ServerId, customer: CustomerId) -> Bool {
  match stay_at(hosts, id, customer) {
    some(:living | :returning(_, _)) => true
    some(:away(move, _)) => verdict_on(hosts, move) != :arrived
    some(:expected(_) | :arriving(_)) | none => false
  }
}

// The server knows that the customer has left, or has yet to hear that it arrived.
spec fn is_kept_out(hosts: Hosts, id: ServerId, customer: CustomerId) -> Bool {
  host = hosts.get(id) else return false
  host.departed.has(customer)
    or (stay_at(hosts, id, customer) is some(:away(move, _))
      and verdict_on(hosts, move) == :arrived)
}

// What a server believes about a customer agrees with the other end of its move.
spec fn is_backed(hosts: Hosts, id: ServerId, customer: CustomerId) -> Bool {
  match stay_at(hosts, id, customer) {
    some(:expected(move)) =>
      move.to == id and move.customer == customer and verdict_on(hosts, move) is none
    some(:arriving(move)) => move.to == id
      and move.customer == customer
      and verdict_on(hosts, move) is none
      and is_awaited(hosts, move)
    some(:away(move, _)) =>
      move.from == id and move.customer == customer and is_answered(hosts, move)
    some(:living | :returning(_, _)) | none => true
  }
}

spec fn was_asked_for(hosts: Hosts, move: Move) -> Bool {
  verdict_on(hosts, move) != :arrived or is_answered(hosts, move)
}

// However old a message is, what it says is still true.
spec fn is_truthful(hosts: Hosts, message: Message) -> Bool {
  match message {
    :verdict(move, verdict) => verdict_on(hosts, move) == verdict
    :transfer(move, _) => is_awaited(hosts, move) or verdict_on(hosts, move) is not none
    else => true
  }
}

// Only what servers say to each other has to have been sent.
fn is_possible(sent: Set<Message>, input: Input) -> Bool {
  input is not :message(message) or message is :reserve(_) | :reinstall(_) or sent.has(message)
}

// One server has handled one input about a move.
spec data Step { before: Hosts, after: Hosts, id: ServerId, input: Input, move: Move }

spec fn Step.is_legal(self) -> Bool {
  @before.get(@id) is some(was)
    and @after.get(@id) is some(now)
    and was.id == @id
    and now.id == @id
    and (every other: ServerId {
      other == @id or identical(@after.get(other), @before.get(other))
    })
    and @input.move() == @move
    and (@input is not :message(message) or is_truthful(@before, message))
    and changes_only(@move, was, now)
    and is_legal_change(@move, @input, was, now)
    and tracks_departures(was, now)
    and (was.system is not :installing(_) or now.system == was.system)
    and is_backed(@before, @id, @move.customer)
}

proof fn stays_backed(step: Step, server: ServerId, customer: CustomerId) {
  require step.is_legal(), is_backed(step.before, server, customer)
  claim is_backed(step.after, server, customer)
}

proof fn stays_truthful(step: Step, message: Message) {
  require step.is_legal(), is_truthful(step.before, message)
  claim is_truthful(step.after, message)
}

proof fn stays_kept_out(step: Step, server: ServerId, customer: CustomerId) {
  require step.is_legal(), is_kept_out(step.before, server, customer)
  require is_backed(step.before, server, customer)
  claim is_kept_out(step.after, server, customer)
}

proof fn stays_asked_for(step: Step, move: Move) {
  require step.is_legal(), was_asked_for(step.before, move)
  require is_backed(step.before, step.move.from, step.move.customer)
  claim was_asked_for(step.after, move)
}

proof fn one_stays_responsible(
  step: Step,
  server: ServerId,
  customer: CustomerId,
  home: ServerId?,
) {
  require step.is_legal(),
    is_backed(step.before, server, customer),
    was_asked_for(step.before, step.move)
  require every id: ServerId { is_responsible(step.before, id, customer) == (home == id) }
  claim is_responsible(step.after, server, customer)
    == if customer == step.move.customer and stay_at(step.after, step.id, customer) == :living {
      server == step.id
    } else {
      home == server
    }
}

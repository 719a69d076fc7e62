// Runs the controller and the servers against each other, on one simulated clock.
import random { Rng }
import ./calendar { Minute }
import ./campaign { Campaign, Percent, ServerId }
import ./controller { Controller }
import ./faults { Faults, happens }
import ./holdups { Holdup, Tally }
import ./host { Host, Input, Job }
import ./network { Network }
import ./protocol { Message, Node }
import ./timeline { Entry, Event }

type Occurrence = delivery(Message) | local(ServerId, Input) | crash(Node) | restart(Node)

// Things that are due in the same minute happen in the order that they were scheduled.
data Pending { at: Minute, order: Int, occurrence: Occurrence }

fn is_sooner(a: Pending, b: Pending) -> Bool { (a.at, a.order) < (b.at, b.order) }

pub type Simulation {
  pub readonly campaign: Campaign,
  pub readonly now: Minute,
  pub readonly controller: Controller,
  pub readonly hosts: SideTable<ServerId, Host>,
  pub readonly network: Network,
  pub readonly timeline: List<Entry> = [],
  faults: Faults,
  rng: Rng,
  down: Set<Node> = Set(),
  pending: Heap<Pending> = Heap(),
  scheduled: Int = 0,
}

pub fn Simulation.new(campaign: Campaign, faults: Faults, seed: Int) -> Simulation {
  var hosts = SideTable<ServerId, Host>.new()
  for id: ServerId, _ in campaign.servers { hosts.push(Host(campaign, id)) }
  var simulation = Simulation {
    campaign,
    now: campaign.start,
    controller: Controller(campaign),
    hosts,
    network: Network(faults, random.stream(seed, 0)),
    faults,
    rng: random.stream(seed, 1),
  }

  simulation.schedule_crash(:controller)
  for id: ServerId, _ in campaign.servers { simulation.schedule_crash(:server(id)) }
  simulation
}

// The same arguments always give the same run.
pub fn run(campaign: Campaign, faults: Faults = Faults {}, seed: Int = 1) -> Simulation {
  var simulation = Simulation(campaign, faults, seed)
  while simulation.step() {}
  simulation
}

// Every server has the last version, and no move is under way. The controller may not know it yet.
pub fn Simulation.is_finished(self) -> Bool {
  @hosts.items.all(host => host.version() == @campaign.target())
    and @hosts.items.all(host => host.rooms.all((_, room) => room.stay is :living))
}

// Lets the next thing happen. Returns false once the campaign is finished or its time is up.
pub fn Simulation.step(edit self) -> Bool {
  if @is_finished() { return false }

  wake = if @down.has(:controller) { Int.max_value() } else { max(@now, @controller.next_wake()) }
  next = min(wake, @pending.peek()?.at else wake)
  @now = min(next, @campaign.end)
  if next > @campaign.end { return false }

  if @pending.peek()?.at == @now and @pending.pop(is_sooner) is some(due) {
    @perform(due.occurrence)
  } else {
    turn = @controller.wake(@campaign, @now)
    for holdup in turn.new_holdups { @record(:tied_up(holdup)) }
    for message in turn.messages { @send(message) }
  }

  true
}

pub fn Simulation.tallies(self) -> Map<Holdup, Tally> { @controller.holdups.tallies_at(@now) }

fn Simulation.schedule(edit self, at: Minute, occurrence: Occurrence) {
  @scheduled += 1
  @pending.push(Pending { at, order: @scheduled, occurrence }, is_sooner)
}

fn Simulation.record(edit self, event: Event) { @timeline.push(Entry { at: @now, event }) }

fn Simulation.send(edit self, message: Message) {
  for delay in @network.transmit() { @schedule(@now + delay, :delivery(message)) }
}

fn Simulation.perform(edit self, occurrence: Occurrence) {
  match occurrence {
    :delivery(message) => @deliver(message)
    :local(server, input) => @give(server, input)
    :crash(node) => @crash(node)
    :restart(node) => @restart(node)
  }
}

fn Simulation.deliver(edit self, message: Message) {
  if @down.has(message.recipient()) { return }
  match message.recipient() {
    :controller => @controller.receive(@now, message)
    :server(server) => @give(server, :message(message))
  }
}

fn Simulation.give(edit self, server: ServerId, input: Input) {
  reaction = @hosts[server].handle(@campaign, @now, input)
  if reaction.event is some(event) { @record(event) }
  if reaction.send is some(message) { @send(message) }

  // The job comes before the alarm, so that one that ends right on its deadline counts.
  if reaction.job is some(job) { @start_job(server, job) }
  if reaction.alarm is some((at, move)) { @schedule(at, :local(server, :alarm(move))) }
}

fn Simulation.start_job(edit self, server: ServerId, job: Job) {
  (minutes, failure_percent): (Int, Percent) = match job {
    :transfer(move) => {
      estimate = @campaign.customers[move.customer].move_minutes
      (@faults.transfer_minutes(edit @rng, estimate), @faults.failed_move_percent)
    }
    :retreat(move) => (@campaign.customers[move.customer].retreat_minutes, 0)
    :install(_) => (@campaign.reinstall_minutes, @faults.failed_reinstall_percent)
  }

  if happens(edit @rng, failure_percent) {
    elapsed = 1 + @rng.below(minutes)
    @schedule(@now + elapsed, :local(server, :job_failed(job, :conversion_failed)))
  } else {
    @schedule(@now + minutes, :local(server, :job_done(job)))
  }
}

fn Simulation.schedule_crash(edit self, node: Node) {
  if @faults.uptime_minutes(edit @rng) is some(minutes) { @schedule(@now + minutes, :crash(node)) }
}

// The node keeps its state, but loses its jobs, its alarms and whatever reaches it while it's down.
fn Simulation.crash(edit self, node: Node) {
  @record(:crashed(node))
  @down.add(node)
  @pending.retain(each => each.occurrence is not :local(id, _) or node != :server(id), is_sooner)
  downtime = @faults.downtime_minutes(edit @rng)
  @schedule(@now + downtime, :restart(node))
}

fn Simulation.restart(edit self, node: Node) {
  @record(:restarted(node))
  _ = @down.swap_remove(node)
  if node is :server(id) {
    for input in @hosts[id].recovery() { @give(id, input) }
  }

  @schedule_crash(node)
}

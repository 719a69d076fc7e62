// Runs the controller and the servers against each other, on one simulated clock.
import random
import ./calendar { Minute }
import ./campaign { Campaign, ServerId }
import ./controller { Controller }
import ./faults { Faults }
import ./host { Host, Input, Job }
import ./network { Network }
import ./protocol { Message }
import ./timeline { Entry }

type Occurrence = delivery(Message) | local(ServerId, Input)

// Things that are due in the same minute happen in the order that they were scheduled.
data Pending { at: Minute, order: Int, occurrence: Occurrence }

fn is_sooner(a: Pending, b: Pending) -> Bool { (a.at, a.order) < (b.at, b.order) }

pub type Simulation {
  pub readonly campaign: Campaign,
  pub readonly now: Minute,
  pub readonly controller: Controller,
  pub readonly hosts: SideTable<ServerId, Host>,
  pub readonly network: Network,
  pub readonly timeline: List<Entry> = [],
  pending: Heap<Pending> = Heap(),
  scheduled: Int = 0,
}

pub fn Simulation.new(campaign: Campaign, faults: Faults, seed: Int) -> Simulation {
  var hosts = SideTable<ServerId, Host>.new()
  for id: ServerId, _ in campaign.servers { hosts.push(Host(campaign, id)) }
  Simulation {
    campaign,
    now: campaign.start,
    controller: Controller(campaign),
    hosts,
    network: Network(faults, random.stream(seed, 0)),
  }
}

// The same arguments always give the same run.
pub fn run(campaign: Campaign, faults: Faults = Faults {}, seed: Int = 1) -> Simulation {
  var simulation = Simulation(campaign, faults, seed)
  while simulation.step() {}
  simulation
}

// Lets the next thing happen. Returns false once the campaign is done or its time is up.
pub fn Simulation.step(edit self) -> Bool {
  if @controller.is_done(@campaign) { return false }

  wake = max(@now, @controller.next_wake())
  next = min(wake, @pending.peek()?.at else wake)
  @now = min(next, @campaign.end)
  if next > @campaign.end { return false }

  if @pending.peek()?.at == @now and @pending.pop(is_sooner) is some(due) {
    @perform(due.occurrence)
  } else {
    for message in @controller.wake(@campaign, @now) { @send(message) }
  }

  true
}

fn Simulation.schedule(edit self, at: Minute, occurrence: Occurrence) {
  @scheduled += 1
  @pending.push(Pending { at, order: @scheduled, occurrence }, is_sooner)
}

fn Simulation.send(edit self, message: Message) {
  for delay in @network.transmit() { @schedule(@now + delay, :delivery(message)) }
}

fn Simulation.perform(edit self, occurrence: Occurrence) {
  match occurrence {
    :delivery(message) => @deliver(message)
    :local(server, input) => @give(server, input)
  }
}

fn Simulation.deliver(edit self, message: Message) {
  match message.recipient() {
    :controller => @controller.receive(@now, message)
    :server(server) => @give(server, :message(message))
  }
}

fn Simulation.give(edit self, server: ServerId, input: Input) {
  reaction = @hosts[server].handle(@campaign, @now, input)
  if reaction.event is some(event) { @timeline.push(Entry { at: @now, event }) }
  if reaction.send is some(message) { @send(message) }

  // The job comes before the alarm, so that one that ends right on its deadline counts.
  if reaction.job is some(job) { @start_job(server, job) }
  if reaction.alarm is some((at, move)) { @schedule(at, :local(server, :alarm(move))) }
}

fn Simulation.start_job(edit self, server: ServerId, job: Job) {
  minutes = match job {
    :transfer(move) => @campaign.customers[move.customer].move_minutes
    :retreat(move) => @campaign.customers[move.customer].retreat_minutes
    :install(_) => @campaign.reinstall_minutes
  }

  @schedule(@now + minutes, :local(server, :job_done(job)))
}

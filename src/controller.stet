// The rules that the controller follows. It gives the plan's orders as they fall due, and repeats
// each until it hears how it ended. It never gives up on one, because it can't know from silence
// whether the order was carried out.
import ./calendar { Minute, day, hour }
import ./campaign { Campaign }
import ./fleet { Fleet, OpenReinstall, ServerView }
import ./holdups { Holdup, Holdups }
import ./planner { Plan, Trip }
import ./protocol { Message, Move, Reinstall, Verdict, retry_minutes }

// A customer that had to retreat is left in peace for this long.
const rest_minutes = 12 * hour

pub data Turn { messages: List<Message> = [], new_holdups: List<Holdup> = [] }

// All of this survives a crash.
pub type Controller {
  pub readonly fleet: Fleet,
  pub readonly holdups: Holdups,
  orders_given: Int = 0,
  last_plan: Minute? = none,
  next_plan: Minute,
  next_retry: Minute? = none,
}

pub fn Controller.new(campaign: Campaign) -> Controller {
  Controller { fleet: Fleet(campaign), holdups: Holdups(campaign.start), next_plan: campaign.start }
}

pub fn Controller.next_wake(self) -> Minute { min(@next_plan, @next_retry else @next_plan) }

pub fn Controller.wake(edit self, campaign: Campaign, now: Minute) -> Turn {
  var turn = Turn {}
  if @next_retry is some(due) and due <= now {
    turn.messages = @open_orders()
    @next_retry = none
  }

  if @next_plan <= now {
    @last_plan = now
    plan = planner.plan(campaign, @fleet, now)
    turn.messages.append(@follow_plan(campaign, plan, now))
    turn.new_holdups = @holdups.update(campaign, @fleet, plan.unplaced, now)
  }

  if @next_retry is none and not turn.messages.is_empty() { @next_retry = now + retry_minutes }
  turn
}

fn Controller.open_orders(self) -> List<Message> {
  @fleet.servers.items.filter_map(view => view.reinstall.map(open => Message.reinstall(open.order)))
    + @fleet.customers.items.filter_map(view => view.move.map(move => Message.reserve(move)))
}

fn Controller.follow_plan(edit self, campaign: Campaign, plan: Plan, now: Minute) -> List<Message> {
  var messages = List<Message>()
  for (server, version) in plan.reinstalls {
    order = Reinstall { number: @next_number(), server, version }
    reinstall = OpenReinstall { order, due: now + campaign.reinstall_minutes }
    @fleet.servers[server] = ServerView { version, reinstall }
    messages.push(:reinstall(order))
  }

  // A plan only looks a week ahead, so there's a new one every midnight at least.
  @next_plan = now - now.floor_mod(day) + day
  for trip in plan.trips {
    if trip.start > now {
      @next_plan = min(@next_plan, trip.start)
    } else if @fleet.servers[trip.to].reinstall is none {
      messages.push(:reserve(@open_move(trip)))
    }
  }

  messages
}

fn Controller.open_move(edit self, trip: Trip) -> Move {
  move = Move {
    number: @next_number(),
    customer: trip.customer,
    from: @fleet.customers[trip.customer].home,
    to: trip.to,
    version: @fleet.servers[trip.to].version else panic("a blank server isn't booked"),
  }

  @fleet.customers[trip.customer].move = move
  move
}

fn Controller.next_number(edit self) -> Int {
  @orders_given += 1
  @orders_given
}

pub fn Controller.receive(edit self, now: Minute, message: Message) {
  match message {
    :settled(move, verdict) => {
      if @fleet.customers[move.customer].move != move { return }
      @close_move(now, move, verdict)
    }
    :reinstall_ended(order, version) => {
      if @fleet.servers[order.server].reinstall?.order != order { return }
      @fleet.servers[order.server] = ServerView { version }
      if version == order.version {
        for edit view in @fleet.customers.items {
          view.former_homes.retain(server => server != order.server)
        }
      }
    }
    :reserve(_) | :reserved(_) | :transfer(_, _) | :cancel(_) | :verdict(_, _) | :reinstall(_) => {
      panic("that message is for a server")
    }
  }

  // It plans at most once a minute, so that an order that's refused at once isn't given forever.
  @next_plan = min(@next_plan, if @last_plan == now { now + 1 } else { now })
}

fn Controller.close_move(edit self, now: Minute, move: Move, verdict: Verdict) {
  edit view = @fleet.customers[move.customer]
  view.move = none
  match verdict {
    :arrived => {
      view.home = move.to
      view.former_homes.push(move.from)
    }
    :failed(:refused | :canceled) => {}  // The customer was never offline.
    :failed(:out_of_time | :conversion_failed | :crashed) => view.rests_until = now + rest_minutes
  }
}

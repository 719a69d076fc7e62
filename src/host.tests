import ./calendar { day, hour }
import ./fixtures { customer_id, server_id, small, version_id }

// Acme is about to move from ash to cedar. It needs two hours to move and one to retreat, and its
// window runs from 22:00 on Saturday for six hours.
data Scene { campaign: Campaign, move: Move, ash: Host, cedar: Host, now: Minute }

fn Scene.new(changes: [(Str, Str)] = [], cedar_version: Str = "8.0") -> Scene {
  cedar_entry = `"cedar", "capacity": 100, "version": `
  cedar_change = ("{cedar_entry}\"7.0\"", "{cedar_entry}\"{cedar_version}\"")
  campaign = small([(cedar_change.0[..], cedar_change.1[..])] + changes)
  move = Move {
    number: 1,
    customer: customer_id(campaign, "Acme"),
    from: server_id(campaign, "ash"),
    to: server_id(campaign, "cedar"),
    version: version_id(campaign, cedar_version),
  }

  Scene {
    campaign,
    move,
    ash: Host(campaign, move.from),
    cedar: Host(campaign, move.to),
    now: campaign.start + 5 * day + 22 * hour,
  }
}

fn Scene.at_ash(edit self, input: Input) -> Reaction { @ash.handle(@campaign, @now, input) }
fn Scene.at_cedar(edit self, input: Input) -> Reaction { @cedar.handle(@campaign, @now, input) }

// Delivers the message and each answer in turn, and returns the last reaction.
fn Scene.relay(edit self, message: Message?) -> Reaction {
  sent = message else panic("there's no message to relay")
  reaction = if sent.recipient() == :server(@ash.id) {
    @at_ash(:message(sent))
  } else {
    @at_cedar(:message(sent))
  }

  if reaction.send is some(answer) and answer.recipient() != :controller {
    @relay(answer)
  } else {
    reaction
  }
}

fn Scene.stays(self) -> (Stay?, Stay?) { (@ash.stay(@move.customer), @cedar.stay(@move.customer)) }

test "the source keeps the room until it hears that the customer has arrived" {
  var scene = Scene()
  move = scene.move
  deadline = scene.now + 5 * hour
  expect scene.relay(:reserve(move)) == Reaction { job: :transfer(move), alarm: (deadline, move) }

  _ = scene.at_cedar(:job_done(:transfer(move)))  // The confirmation is lost.
  expect scene.stays() == (:away(move, deadline), :living)

  scene.now += day
  reminder = scene.at_ash(:alarm(move))
  expect scene.relay(reminder.send).send == :settled(move, :arrived)
  expect scene.stays() == (none, :living)
}

test "a transfer that reaches its deadline is given up, and the customer retreats" {
  var scene = Scene()
  move = scene.move
  _ = scene.relay(:reserve(move))
  scene.now += 5 * hour
  verdict = scene.at_cedar(:alarm(move))
  expect scene.at_cedar(:job_done(:transfer(move))) == Reaction {}
  expect scene.relay(verdict.send).job == :retreat(move)

  // The move isn't settled until the customer is back.
  expect scene.relay(:reserve(move)) == Reaction {}
  expect scene.at_ash(:job_done(:retreat(move))).send == :settled(move, :failed(:out_of_time))
  expect scene.stays() == (:living, none)

  // A late copy of an earlier message doesn't take it offline again, even in its next window.
  scene.now += 7 * day - 5 * hour
  expect scene.relay(:reserved(move)).send == :settled(move, :failed(:out_of_time))
  expect scene.stays() == (:living, none)
}

test "a move starts up to the last minute that leaves time to retreat" {
  lateness = each(-1, 0, 3 * hour, 3 * hour + 1)
  var scene = Scene()
  move = scene.move
  scene.now += lateness
  reaction = scene.relay(:reserve(move))
  if 0 <= lateness <= 3 * hour {
    expect reaction.job == :transfer(move)
  } else {
    expect reaction.send == :settled(move, :failed(:canceled)) and scene.stays() == (:living, none)
  }
}

test "a transfer that's asked for too late isn't begun" {
  var scene = Scene()
  move = scene.move
  _ = scene.at_cedar(:message(:reserve(move)))
  request = scene.at_ash(:message(:reserved(move)))
  scene.now += 3 * hour + 1
  expect scene.relay(request.send).event == :retreat_started(move, :out_of_time)
}

test "the source won't skip a required version" {
  var scene = Scene(cedar_version: "9.0")
  move = scene.move
  expect scene.relay(:reserve(move)).send == :settled(move, :failed(:canceled))
}

test "a one_move customer only leaves an older version for the last, and skips no required one" {
  from = each("7.0", "7.1", "8.0", "9.0")
  to = each("7.0", "7.1", "8.0", "9.0")
  ash = "\"ash\", \"capacity\": 100, \"version\": \"{from}\""
  changes: List<(Str, Str)> = [
    (`"ash", "capacity": 100, "version": "7.0"`, ash),
    (`"Acme",`, `"Acme", "one_move": true,`),
  ]

  var scene = Scene(changes, cedar_version: to)
  move = scene.move
  reaction = scene.relay(:reserve(move))
  if from == "8.0" and to == "9.0" {
    expect reaction.job == :transfer(move)
  } else {
    expect reaction.send == :settled(move, :failed(:canceled)) and scene.stays() == (:living, none)
  }
}

test "while a one_move customer is on the source, its neighbor only leaves for an upgrade" {
  to = each("7.0", "7.1", "8.0")
  changes: List<(Str, Str)> = [
    (`"server": "birch"`, `"server": "ash"`),
    (`"Bakery",`, `"Bakery", "one_move": true,`),
  ]

  var scene = Scene(changes, cedar_version: to)
  move = scene.move
  reaction = scene.relay(:reserve(move))
  if to == "8.0" {
    expect reaction.job == :transfer(move)
  } else {
    expect reaction.send == :settled(move, :failed(:canceled)) and scene.stays() == (:living, none)
  }
}

test "the destination refuses the wrong version, and a customer that doesn't fit" {
  var scene = Scene()
  wrong = Move { ..scene.move, version: version_id(scene.campaign, "7.1") }
  expect scene.relay(:reserve(wrong)).send == :settled(wrong, :failed(:refused))

  capacity = each(59, 60)
  scene = Scene([(`"cedar", "capacity": 100`, "\"cedar\", \"capacity\": {capacity}")])
  move = scene.move
  expect (scene.relay(:reserve(move)).job == :transfer(move)) == (capacity == 60)
}

fn Scene.order(self, number: Int, host: Host) -> Reinstall {
  Reinstall { number, server: host.id, version: @campaign.target() }
}

test "neither server is reinstalled while the customer might end up there" {
  var scene = Scene()
  move = scene.move
  _ = scene.at_cedar(:message(:reserve(move)))
  expect scene.relay(:reinstall(scene.order(1, scene.cedar))).job is none
  expect scene.relay(:reinstall(scene.order(2, scene.ash))).job is none

  _ = scene.relay(:reserved(move))
  confirmation = scene.at_cedar(:job_done(:transfer(move)))
  refused = scene.order(3, scene.ash)
  expect scene.relay(:reinstall(refused)).job is none

  _ = scene.relay(confirmation.send)
  expect scene.relay(:reinstall(refused)).job is none
  order = scene.order(4, scene.ash)
  expect scene.relay(:reinstall(order)).job == :install(order)
  expect scene.at_ash(:job_done(:install(order))).send == :reinstall_ended(order, order.version)
  expect scene.relay(:reinstall(order)) == Reaction { send: :reinstall_ended(order, order.version) }
}

test "a server refuses a customer that has left it, until a reinstall has succeeded" {
  var scene = Scene(cedar_version: "7.0")
  move = scene.move
  _ = scene.relay(:reserve(move))
  _ = scene.relay(scene.at_cedar(:job_done(:transfer(move))).send)
  back = Move { ..move, number: 2, from: move.to, to: move.from }
  expect scene.relay(:reserve(back)).send == :settled(back, :failed(:refused))

  order = Reinstall { number: 3, server: move.from, version: move.version }
  _ = scene.relay(:reinstall(order))
  _ = scene.at_ash(:job_done(:install(order)))
  again = Move { ..back, number: 4 }
  expect scene.relay(:reserve(again)).job == :transfer(again)
}

test "a crash in a reinstall leaves a blank machine, which takes no customers" {
  var scene = Scene()
  move = scene.move
  order = scene.order(1, scene.cedar)
  _ = scene.relay(:reinstall(order))
  [input] = scene.cedar.recovery() else panic("there's one job")
  expect scene.at_cedar(input).send == :reinstall_ended(order, none)
  expect scene.relay(:reserve(move)).send == :settled(move, :failed(:refused))
}

test "a crash fails a transfer, and restarts a retreat" {
  var scene = Scene()
  move = scene.move
  _ = scene.relay(:reserve(move))
  expect scene.ash.recovery() == [:alarm(move)]

  [lost_transfer] = scene.cedar.recovery() else panic("there's one job")
  verdict = scene.at_cedar(lost_transfer)
  expect scene.relay(verdict.send).event == :retreat_started(move, :crashed)

  [lost_retreat] = scene.ash.recovery() else panic("there's one job")
  expect scene.at_ash(lost_retreat).job == :retreat(move)
}

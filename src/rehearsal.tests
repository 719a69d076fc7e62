// Checks printed advice by trying it out on files that are edited by hand. It shares the simulator
// with the program, and nothing else.
import json
import ./calendar { Minute }
import ./campaign_file { ServerEntry }
import ./faults { Faults }
import ./simulation { Simulation }
import ./story { Story }
import ./worlds { World, date, midnight }

// Customers are the numbers in their names, and `by` counts days as a World does.
pub data Question {
  world: World,
  faults: Faults,
  by: Int,
  waived: List<Int>,
  refused: List<Int>,
  spares: Int,
}

// What's added to the campaign as it stands.
data Change { waivers: List<Int> = [], spares: Int = 0 }

fn Question.rehearse(
  self,
  change: Change,
  faults: Faults = Faults {},
  seed: Int = 1,
) -> Simulation {
  var file = @world.file()
  for customer in @waived + change.waivers { file.customers[customer].freezes = [] }
  capacity = file.servers.sorted_by(server => server.capacity)[3].capacity
  for number in 1..=@spares + change.spares {
    file.servers.push(ServerEntry { name: "spare-{number}", capacity, version: "v3" })
  }

  simulation.run(campaign_file.parse(json.encode(file)).0, faults, seed)
}

fn Question.is_met_by(self, ended: Simulation) -> Bool {
  ended.is_finished() and ended.now <= midnight(@by + 1)
}

fn Question.works(self, change: Change) -> Bool { @is_met_by(@rehearse(change)) }

fn Question.stamp(self, at: Minute) -> Text { Story.read(@world, "").stamp(at) }

fn Question.outlook(self, change: Change) -> Text {
  var count = 0
  for seed in 1..=20 {
    if @is_met_by(@rehearse(change, @faults, seed)) { count += 1 }
  }

  ended = @rehearse(change)
  outcome: Text = if ended.is_finished() { "finishes {@stamp(ended.now)}" } else { "unfinished" }
  "{outcome}; with faults, {count} of 20 runs in time"
}

pub fn Question.expect_answer(self, output: Str, exit_code: Int) {
  var expected: List<Text> = ["Deadline: {date(@by)}", "As it stands: {@outlook(Change {})}"]
  if not @works(Change {}) {
    listed = output.lines().filter_map(line => (try line.strip_prefix("  c")).cut(':').0.to_int())
    expected += @waiver_lines(listed) + [@spares_line()]
  }

  expect output == expected.join("\n") + "\n"
  expect exit_code == if output.count(": not in time") == 2 { 1 } else { 0 }
}

// Any list of several may be given, so this checks the one that was.
fn Question.waiver_lines(self, listed: [Int]) -> List<Text> {
  askable = List.filled_by(@world.tenants.size, n => n).filter(n => {
    not @world.tenants[n].freezes.is_empty() and not @waived.has(n) and not @refused.has(n)
  })

  singles = askable.filter(n => @works(Change { waivers: [n] }))
  if singles.min_by(n => (@rehearse(Change { waivers: [n] }).now, n)) is some(best) {
    expect listed == [best]
  } else if @works(Change { waivers: askable }) {
    expect listed == askable.filter(n => listed.has(n)) and @works(Change { waivers: listed })
    for dropped in listed {
      expect not @works(Change { waivers: listed.filter(n => n != dropped) })
    }
  } else {
    return ["With every waiver: not in time"]
  }

  change = Change { waivers: listed }
  noun = if listed.size == 1 { "waiver" } else { "waivers" }
  heading = "With {listed.size} {noun}: {@outlook(change)}"
  [heading] + listed.map(n => "  c{n}: {@exceptions(n, @rehearse(change))}")
}

// Each move has to fit the customer's windows, and is an exception if it doesn't fit its freezes.
fn Question.exceptions(self, customer: Int, ended: Simulation) -> Text {
  tenant = @world.tenants[customer]
  diary = @world.diary(tenant)
  var starts = List<Text>()
  for entry in ended.timeline {
    if entry.event is not :move_started(move, _, _) or Int(move.customer) != customer { continue }
    expect diary.window_left(entry.at) >= tenant.needs()
    if diary.time_left(entry.at) < tenant.needs() { starts.push(@stamp(entry.at)) }
  }

  if starts.is_empty() { "none" } else { starts.join(", ") }
}

fn Question.spares_line(self) -> Text {
  for spares in 1..=10 {
    if not @works(Change { spares }) { continue }
    noun = if spares == 1 { "spare" } else { "spares" }
    return "With {spares} more {noun}: {@outlook(Change { spares })}"
  }

  "With up to 10 more spares: not in time"
}

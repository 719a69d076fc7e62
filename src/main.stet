// The command line.
import cli
import io
import json
import system
import ./advice
import ./arguments { InvalidArgument }
import ./briefing
import ./campaign { Campaign }
import ./campaign_file { InvalidCampaign }
import ./faults { Faults }
import ./narration
import ./sample
import ./simulation
import ./summary
import ./what_if

// Simulates a campaign that moves customers through software versions.
data Options { command: Command }

type Command =
  | run(file: cli.FileOrDash, Run)        // simulate a campaign, and print its timeline
  | advise(file: cli.FileOrDash, Advise)  // say which waivers or spares would meet a deadline
  | check(file: cli.FileOrDash)           // check a campaign file for mistakes
  | sample(Sample)                        // print a made-up campaign file

data Run {
  seed: Int = 1,             // choose other random faults
  no_faults: Bool,           // ignore the file's faults
  summary: Bool,             // leave out the timeline
  waive: List<cli.AnyText>,  // lift this customer's freezes
  spares: Text = "0",        // add this many empty servers, up to 1,000
}

data Advise {
  by: Text?,                   // finish by the end of this day, and not the campaign's last
  waive: List<cli.AnyText>,    // this customer's freezes are already lifted
  refused: List<cli.AnyText>,  // never advise this customer's waiver
  spares: Text = "0",          // this many empty servers are already added, up to 1,000
}

data Sample {
  customers: u16 = 300,  // how many customers to make up
  spares: u16 = 3,       // how many servers start empty
  seed: Int = 1,         // make up a different campaign
}

Run is cli.Cli { waive as "--waive NAME", spares as "--spares N" }

Advise is cli.Cli {
  by as "--by DATE", waive as "--waive NAME", refused as "--refused NAME", spares as "--spares N"
}

Sample is cli.Cli
Options is cli.Cli { command as "COMMAND" }

const unfinished: u8 = 1
const too_late: u8 = 1
const bad_input: u8 = 2

fn load(file: cli.FileOrDash) -> (Campaign, Faults) {
  input = io.reader_or_stdin(file.path())
  campaign_file.parse(input.read_all())
}

fn texts(names: [cli.AnyText]) -> List<Text> { names.map(name => name.text()) }

fn apply_options(written: Campaign, waive: [cli.AnyText], spares: Str) -> Campaign {
  waived = arguments.find_customers(written, "--waive", texts(waive))
  what_if.with_spares(what_if.with_waivers(written, waived), arguments.read_spares(written, spares))
}

fn run(file: cli.FileOrDash, options: Run) -> u8 {
  (written, faults) = load(file)
  campaign = apply_options(written, options.waive, options.spares)
  ended = simulation.run(campaign, if options.no_faults { Faults {} } else { faults }, options.seed)
  if not options.summary and not ended.timeline.is_empty() {
    Console.print(narration.narrate(campaign, ended.timeline))
  }

  Console.print(summary.summarize(ended).trim_end())
  if ended.is_finished() { 0 } else { unfinished }
}

fn advise(file: cli.FileOrDash, options: Advise) -> u8 {
  (written, faults) = load(file)
  campaign = apply_options(written, options.waive, options.spares)
  deadline = arguments.read_deadline(campaign, options.by)
  refused = arguments.find_refused(campaign, texts(options.refused), texts(options.waive))
  given = advice.advise(campaign, faults, deadline, refused)
  Console.print(briefing.brief(campaign, given))
  if given.can_meet_deadline() { 0 } else { too_late }
}

fn perform(command: Command) -> u8 {
  match command {
    :run(file, options) => run(file, options)
    :advise(file, options) => advise(file, options)
    :sample(options) => {
      file = sample.make(options.customers, options.spares, options.seed)
      Console.print(json.pretty(json.encode(file)))
      0
    }
    :check(file) => {
      (campaign, _) = load(file)
      customers = campaign.customers.size.with_noun("customer", "customers")
      Console.print("{customers} on {campaign.servers.size.with_noun("server", "servers")}")
      0
    }
  }
}

fn refuse(message: Str) -> u8 {
  io.report(bad_input, "pools: {system.unquoted_line(message)}")
}

fn main() -> u8 {
  options = cli.read<Options>("pools") catch e { return cli.report(e) }
  perform(options.command) catch e {
    match e {
      InvalidCampaign(problem) => refuse(problem.message)
      InvalidArgument(problem) => refuse(problem.message)
      io.Error(problem) => io.report(bad_input, "pools: {problem}")
    }
  }
}

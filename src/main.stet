// The command line.
import cli
import io
import system
import ./campaign { Campaign }
import ./campaign_file { InvalidCampaign }

// Simulates a campaign that moves customers through software versions.
data Options { command: Command }

type Command =
  | check(file: cli.FileOrDash)  // check a campaign file for mistakes

Options is cli.Cli { command as "COMMAND" }

const bad_input: u8 = 2

fn load(file: cli.FileOrDash) -> Campaign {
  input = io.reader_or_stdin(file.path())
  campaign_file.parse(input.read_all())
}

fn perform(command: Command) -> u8 {
  match command {
    :check(file) => {
      campaign = load(file)
      customers = campaign.customers.size.with_noun("customer", "customers")
      Console.print("{customers} on {campaign.servers.size.with_noun("server", "servers")}")
      0
    }
  }
}

fn main() -> u8 {
  options = cli.read<Options>("pools") catch e { return cli.report(e) }
  perform(options.command) catch e {
    match e {
      InvalidCampaign(problem) =>
        io.report(bad_input, "pools: {system.unquoted_line(problem.message)}")
      io.Error(problem) => io.report(bad_input, "pools: {problem}")
    }
  }
}

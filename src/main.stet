import cli
import ./old_planner { OldPlanner }

// Finds minibus journeys across Nairobi that trade fare, time and changes.
type Command =
  | stops  // list the stops

Command is cli.Cli

fn main() -> u8 {
  command = cli.read<Command>("cheaper-ways") catch e { return cli.report(e) }
  planner = OldPlanner.nairobi()
  match command {
    :stops => Console.print(planner.network().stops.map(stop => stop.name).sorted().join("\n"))
  }

  0
}

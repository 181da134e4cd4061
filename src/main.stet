// The command line. Nothing else in the program reads or prints.
import cli
import io
import ./clients { Workload }
import ./cluster { Cluster }
import ./generator { Shape }
import ./ids { Percent }
import ./network { Delay, Faults }
import ./report
import ./simulation { Settings, Simulation, Ticks }
import ./transcript
import ./transfer { BatchSize }
import ./window { Window }

// Simulates storage nodes that move groups of volumes by the blocks they share.
type Command =
  // show the moves that an undisturbed cluster makes
  | plan(file: cli.FileOrDash, Levels, Deadline, Output)
  // make moves amid writes, deletions and faults
  | run(file: cli.FileOrDash, Levels, Deadline, Conditions, Output)
  // print a made-up cluster
  | generate(Shape)

data Levels {
  full: Percent = 85,       // a node moves volumes away from this percentage of its capacity
  target: Percent = 70,     // it aims for this percentage, for itself and for its destination
  min_yield: Percent = 10,  // a move has to free this percentage of what it sends
} where target < full, "--target has to be below --full"

data Deadline {
  stop_at: u32?,  // cancel moves at this tick, and start no more
}

data Conditions {
  seed: Int = 1,            // the same seed gives the same run
  ticks: Ticks = 1000,      // how long the changes and the faults go on
  changes: u32 = 200,       // how many blocks clients write or discard
  deletions: u32 = 1,       // how many volumes clients delete
  loss: Percent = 10,       // the percentage of messages that are lost
  duplicates: Percent = 5,  // the percentage that arrive twice
  late: Percent = 2,        // the percentage that arrive after their sender has timed out
  outages: u16 = 1,         // how many times a node is cut off for a while
  delay: Delay = 5,         // the most ticks that a message takes, unless it's late
  batch: BatchSize = 64,    // the most blocks in one message
  trace: Bool,              // print each message as it's sent, even if it's then lost
}

data Output {
  placement: Bool,  // print where the volumes ended up
}

Command is cli.Cli

fn main() -> u8 {
  command = cli.read<Command>("volmove") catch e { return cli.report(e) }
  execute(command) catch e { io.report(2, "volmove: {e}") }
}

fn execute(command: Command) -> u8 {
  match command {
    :plan(file, levels, deadline, output) => {
      var simulation = Simulation.new(read_cluster(file), levels.settings(deadline))
      simulation.settle((_, _) => {})
      print_report(simulation, output)
    }
    :run(file, levels, deadline, conditions, output) => {
      var simulation = Simulation.new(read_cluster(file), conditions.settings(levels, deadline))
      simulation.run((state, message) => {
        if conditions.trace {
          Console.print("[{state.now}] {transcript.describe(message)}")
        }
      })

      print_report(simulation, output)
    }
    :generate(shape) => {
      Console.print(generator.generate(shape).trim_end())
      0
    }
  }
}

fn read_cluster(file: cli.FileOrDash) -> Cluster {
  // Bytes that aren't UTF-8 do no harm in a comment, and are refused anywhere else.
  cluster.parse(io.reader_or_stdin(file.path()).read_all().utf8_lossy())
}

fn Levels.settings(self, deadline: Deadline) -> Settings {
  window = Window { closes_at: deadline.stop_at.map(tick => Int(tick)) }
  Settings { full: @full, target: @target, min_yield: @min_yield, window }
}

fn Conditions.settings(self, levels: Levels, deadline: Deadline) -> Settings {
  Settings {
    ..levels.settings(deadline),
    batch_size: @batch,
    seed: @seed,
    ticks: @ticks,
    workload: Workload { changes: @changes, deletions: @deletions },
    faults: Faults {
      max_delay: @delay,
      loss: @loss,
      duplicates: @duplicates,
      late: @late,
      outages: @outages,
    },
  }
}

// Returns the exit code.
fn print_report(simulation: Simulation, output: Output) -> u8 {
  findings = simulation.findings()
  Console.print(report.report(simulation, findings, output.placement).trim_end())
  if findings.is_empty() { 0 } else { 1 }
}

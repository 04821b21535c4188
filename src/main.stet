// The faregate command line. Each command has a module in commands/, and only that folder touches
// files. The other modules take and return values.
import cli
import io
import system
import ./commands/bands
import ./commands/build
import ./commands/explain
import ./commands/fare
import ./commands/invent
import ./commands/refusal { Refusal }
import ./commands/verify

// Shrinks a railway's fare table into an image that a ticket gate can look up in a few reads.
type Command =
  | build(map: cli.File, fares: cli.File, build.Options)  // write the gate's image
  | fare(image: cli.File, from: Text, to: Text)  // print a trip's fare in yen
  | explain(image: cli.File, from: Text, to: Text)  // show each read of a trip's lookup
  | verify(image: cli.File, fares: cli.File)  // compare every fare in an image with a table
  | bands(image: cli.File)  // list an image's distance bands as CSV
  | invent(invent.Options)  // make up a railway's map.csv and fares.csv

Command is cli.Cli

// No other command changes a file.
claim never uses files except [files.read, build.run, invent.run]

pub fn main() -> u8 {
  command = cli.read<Command>("faregate") catch e { return cli.report(e) }
  run(command) catch e {
    return match e {
      Refusal(refusal) => io.report(1, "faregate: {system.unquoted_line(refusal.message)}")
      io.Error(reason) => io.report(2, "faregate: {reason}")
    }
  }

  0
}

fn run(command: Command) {
  // All output is written in a way that fails if it's lost.
  claim never uses Stdout except [io.write_stdout]

  match command {
    :build(map, table, options) => build.run(map, table, options)
    :fare(file, from, to) => fare.run(file, from, to)
    :explain(file, from, to) => explain.run(file, from, to)
    :verify(file, table) => verify.run(file, table)
    :bands(file) => bands.run(file)
    :invent(options) => invent.run(options)
  }
}

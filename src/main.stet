// Publishes a static site file by file. The commands are still to come.
import cli

// Publishes a static site file by file.
data Options is cli.Cli {}

fn main() -> u8 {
  _ = cli.read<Options>("publisher") catch e { return cli.report(e) }
  0
}

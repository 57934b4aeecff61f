import cli

// Finds a half-remembered file by asking questions about it.
data Options {}

Options is cli.Cli

fn main() -> u8 {
  _ = cli.read<Options>("findit") catch e { return cli.report(e) }
  0
}

// roots NUMBER
import big
import cli
import io
import system
import ./isqrt

// Prints the whole part of a square root.
data Options { number: u64 }

Options is cli.Cli { number as "NUMBER" }

fn main() -> u8 {
  options = cli.read<Options>("roots") catch e { return cli.report(e) }
  root = isqrt.floor_root(big.Nat.from_u64(options.number)) catch e {
    return io.report(1, "roots: {system.unquoted_line(e.message)}")
  }

  Console.print("{root}")
  0
}

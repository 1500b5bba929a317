// twotile FIRST SECOND
import cli
import io
import ./shape { Shape, ShapeError }

// Reads two shapes.
data Options { first: Text, second: Text }

Options is cli.Cli { first as "FIRST", second as "SECOND" }

type BadShape { text: Text, reason: ShapeError }

fn read_shape(text: Str) -> Shape {
  Shape.parse(text) catch reason { fail BadShape { text, reason } }
}

fn report(bad: BadShape) -> u8 {
  io.report(2, "twotile: shape {bad.text}: {bad.reason.message}")
}

fn main() -> u8 {
  options = cli.read<Options>("twotile") catch e { return cli.report(e) }
  first = read_shape(options.first) catch e { return report(e) }
  second = read_shape(options.second) catch e { return report(e) }
  Console.print("{first.size()} and {second.size()} squares")

  0
}

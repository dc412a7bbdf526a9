// The command: reads the options, and prints the result.
import cli
import io
import system
import ./frame

// Designs an ice-ray lattice for a convex window frame. Lengths are in millimetres.
data Options {
  frame: Text,  // the opening: 600x900, hexagon:800 (its height), or corners "0,0 600,0 300,500"
}

Options is cli.Cli { frame as "FRAME" }

fn report(exit_code: u8, message: Str) -> u8 {
  io.report(exit_code, "ice-lattice: {system.unquoted_line(message)}")
}

fn main() -> u8 {
  options = cli.read<Options>("ice-lattice") catch e { return cli.report(e) }
  window = frame.parse(options.frame) catch e { return report(2, e.message) }
  Console.print("The frame has {window.corners.size} sides.")
  0
}

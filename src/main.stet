// The command: reads the options, saves the drawing and prints the list of bars.
import cli
import io
import system
import ./cracking
import ./cut_list
import ./drawing
import ./frame
import ./geometry { Length }
import ./lattice { Joinery, JointAngle, Lattice }
import ./measuring
import ./numbering { Numbering }

// Designs an ice-ray lattice for a convex window frame. Lengths are in millimetres.
data Options {
  frame: Text,  // the opening: 600x900, hexagon:800 (its height), or corners "0,0 600,0 300,500"
  out: cli.File,  // where to save the drawing, as SVG
  bar_width: Length = 10.0,  // the width of a bar's front
  pane_size: Length = 130.0,  // divide any pane that has more area than a square this wide
  sharpest: JointAngle = 35,  // the sharpest joint that you can cut
  gap: Length?,  // the least clear wood between joints (default: two bar widths)
  housing: F64?,  // let each end this deep into its support, up to half the bar's width
  seed: u64 = 1,  // each seed gives a different design
  longest_first: Bool,  // number the bars from longest to shortest, but each after those it ends on
  no_labels: Bool,  // leave the numbers and dots out of the drawing
} where is_fit_depth(housing, bar_width), "--housing has to be from 0.1 mm to half the bar's width"

Options is cli.Cli {
  frame as "FRAME",
  out as "-o --out FILE",
  bar_width as "-w --bar-width MM",
  pane_size as "-p --pane-size MM",
  sharpest as "-a --sharpest DEGREES",
  gap as "--gap MM",
  housing as "--housing MM",
  seed as "-s --seed N"
}

const advice = "Try narrower bars, a smaller --gap, a lower --sharpest or another --seed."

fn is_fit_depth(housing: F64?, bar_width: F64) -> Bool {
  depth = housing else return true
  geometry.shortest_length <= depth <= bar_width / 2.0
}

fn number_bars(work: Lattice, is_longest_first: Bool) -> Numbering {
  claim result.can_build(work)
  claim if is_longest_first {
    result.are_longer_than_earlier(result.late_long_bars, measuring.listed_lengths(work))
  } else {
    result.late_long_bars.is_empty()
  }

  if not is_longest_first { return Numbering.as_laid(work) }
  Numbering.longest_first(work, measuring.listed_lengths(work))
}

fn report(exit_code: u8, message: Str) -> u8 {
  io.report(exit_code, "ice-lattice: {system.unquoted_line(message)}")
}

fn warn_of_large_panes(count: Int) -> u8 {
  stuck = count.with_noun("pane is", "panes are")
  report(0, "warning: {stuck} larger than asked, since no cut was found to fit. {advice}")
}

fn main() -> u8 {
  // The design keeps to the user's own limits, and it's the one that's drawn and listed.
  claim before cracking.design(_, joinery, pane_size, seed) {
    any cli.read<Options>(_, _, _, _, _) returned options {
      joinery.bar_width == options.bar_width
        and joinery.sharpest == options.sharpest
        and joinery.gap == (options.gap else (2.0 * options.bar_width))
        and joinery.housing == options.housing
        and pane_size == options.pane_size
        and seed == options.seed
    }
  }

  claim before cracking.design(_, joinery, _, _) {
    if joinery.housing is some(depth) { 0.1 <= depth <= joinery.bar_width / 2.0 }
  }

  claim before drawing.draw(work, _, _) {
    last cracking.design returned made and identical(work, made)
  }

  claim before cut_list.write(work, _) {
    last cracking.design returned made and identical(work, made)
  }

  // The lists and the drawing share their numbers, and the lattice can be built in that order.
  claim before cut_list.write(work, numbers) {
    numbers.can_build(work)
      and any drawing.draw(_, labels, _) returned _ { identical(labels, numbers) }
  }

  // A run that succeeds has no pane that's larger than asked, unless it warns of that.
  claim if result == 0 and not warn_of_large_panes called {
    every cracking.design(_, _, pane_size, _) returned made {
      every opening in made.panes { not cracking.is_larger_than_asked(opening, pane_size) }
    }
  }

  // And it only warns of panes that are too large by more than rounding could be.
  claim before warn_of_large_panes(count) {
    any cracking.design(_, _, pane_size, _) returned made {
      0 < count == made.panes.count(opening => cracking.is_larger_than_asked(opening, pane_size))
    }
  }

  options = cli.read<Options>("ice-lattice") catch e { return cli.report(e) }
  window = frame.parse(options.frame) catch e { return report(2, e.message) }
  joinery = Joinery {
    bar_width: options.bar_width,
    sharpest: options.sharpest,
    gap: options.gap else (2.0 * options.bar_width),
    housing: options.housing,
  }

  work = cracking.design(window, joinery, options.pane_size, options.seed) catch _ {
    return report(
      1,
      "found no way to divide this frame into panes of three to five sides. {advice}",
    )
  }

  numbers = number_bars(work, options.longest_first)
  svg = drawing.draw(work, numbers, has_labels: not options.no_labels)
  io.save_or_print(options.out.path(), add => add(svg.text())) catch e {
    return report(3, "the drawing wasn't saved: {e}")
  }

  io.write_stdout(cut_list.write(work, numbers)) catch e {
    return report(3, "the list is incomplete: {e}")
  }

  too_large = cracking.count_too_large(work, options.pane_size)
  if too_large == 0 { 0 } else { warn_of_large_panes(too_large) }
}

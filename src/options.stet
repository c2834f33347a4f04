// The command line. Each number's range is checked here, as it comes in.
import cli

// Draws laser scans of forest. A SCAN is a LAS file or lines of x y z, and - is standard input.
pub type Command =
  | info(scans: Scans)  // count the points, and print their bounds

pub Command is cli.Cli

pub type Scans = List<cli.FileOrDash> where it.size > 0

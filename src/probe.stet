// Reads the log's temperatures, and refuses those that only a failed probe would give.
import ./sheet { Cell }
import ./units { Degrees, Temperature }
import ./wording { degrees }

// The readings to believe. If `coldest` is above `hottest`, there are none.
pub data ProbeRange { coldest: Temperature, hottest: Temperature }

// This range is checked before a temperature's own, so that -999 is told of --coldest too.
pub fn parse_temperature(cell: Cell, believed: ProbeRange) -> Temperature {
  ProbeRange { coldest, hottest } = believed
  problem = match Degrees.read(cell.text) {
    some(logged) if logged < coldest => "below --coldest, which is {degrees(coldest)}"
    some(logged) if logged > hottest => "above --hottest, which is {degrees(hottest)}"
    else => return cell.temperature()
  }

  fail cell.refusal("isn't a possible temperature: it's {problem}")
}

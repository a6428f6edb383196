// What the user asks about a script.
import ./expectation { Expectation }

pub data Request {
  routines: List<Text>,  // With none named, it's about all of them.
  expectations: List<Expectation>,
  kept: List<Expectation>,
  skips_raises: Bool,
}

// The names and fields in the equations to keep.
pub fn Request.kept_names(self) -> List<Text> { @kept.flat_map(each => copy each.names) }

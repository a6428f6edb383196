// Which of the user's equations apply to one routine, and whether each can be checked there.
import ./expectation { Expectation }
import ./findings { Findings, examine }
import ./keeping { Keeping }
import ./request { Request }
import ./syntax { ForKeeping, Reading }
import ./variables { Variables }

// Why an equation gets no verdict in a routine. A case has the first counter that's missing.
pub type Obstacle = lacks_some(Text) | lacks_all(Text) | no_exit

pub data Check {
  equation: Expectation,
  obstacle: Obstacle?,
  is_owed: Bool,  // It's an equation to keep, and the routine assigns one of its fields.
}

fn Check.new(
  equation: Expectation,
  variables: Variables,
  findings: Findings,
  is_owed: Bool,
) -> Check {
  missing = equation.missing_from(variables)
  obstacle: Obstacle? = match missing.first() {
    some(name) if missing.size == equation.names.size => :lacks_all(name)
    some(name) => :lacks_some(name)
    none if findings.exits.is_empty() => :no_exit
    none => none
  }

  Check { equation, obstacle, is_owed }
}

pub fn Check.can_be_made(self) -> Bool { @obstacle is none }

// The obstacle, if the user has to be told of it. A routine that has none of the counters usually
// has nothing to do with the equation, and one with no exit already says so. But one that assigns a
// field to keep is never passed over without a word.
pub fn Check.obstacle_to_mention(self) -> Obstacle? {
  if @is_owed or @obstacle is some(:lacks_some(_)) { @obstacle } else { none }
}

pub data Examined {
  name: Text,
  line: Int,
  is_top_level: Bool,
  findings: Findings,
  expected: List<Check>,
  kept: List<Check> = [],    // Only for the equations that have a name or a field that it assigns.
  keeping: Keeping? = none,  // What judges those, if there are any.
}

pub fn Examined.new(reading: Reading, request: Request) -> Examined {
  routine = reading.routine
  var findings = examine(routine)
  if request.skips_raises { findings.skip_raises() }
  expected = request.expectations.map(each => {
    Check(each, findings.lowered.variables, findings, is_owed: false)
  })

  var examined = Examined {
    name: routine.name,
    line: routine.line,
    is_top_level: routine.is_top_level,
    findings,
    expected,
  }

  if reading.for_keeping is some(for_keeping) { examined.add_kept(for_keeping, request.kept) }
  examined
}

fn Examined.add_kept(edit self, reading: ForKeeping, equations: [Expectation]) {
  touched = equations.filter(each => reading.assigned.any(name => each.names.has(name.text)))
  if touched.is_empty() { return }

  // All of the equations may be taken to be true on entry, and not just those that are checked.
  keeping = Keeping(reading.routine, equations)
  @kept = touched.map(each => {
    is_owed = reading.assigned.any(name => name.is_field and each.names.has(name.text))
    Check(each, keeping.lowered.variables, @findings, is_owed)
  })

  @keeping = keeping
}

// Whether an equation gets a verdict from one of these checks.
pub fn can_check(checks: [Check], equation: Expectation) -> Bool {
  checks.any(each => each.equation.text == equation.text and each.can_be_made())
}

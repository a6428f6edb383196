// The parts of a Python file that matter to its counters. syntax.py and reader/ answer the port
// with Python's own parser, and never run the file.
import big { Integer }

pub type Operator = add | subtract | multiply | divide
pub data Operation { operator: Operator, operand: Expression }
pub data Number { numerator: Integer, denominator: Integer } where denominator.sign() > 0

// What a value is known to be. An object is a list, a string or the like, or may be one. Where two
// paths meet, the sort that comes later here is the one that counts.
pub type Sort = number | unknown | object

// How the sort of a value that a name is given follows from those of the routine's names.
pub type Origin =
  | known(Sort)
  | variable(Text)
  | sum(List<Origin>)     // If one part is a number, the others have to be, or it raises.
  | either(List<Origin>)  // It may be like any of its parts, as `a or b` and `a * b` may.

// What happens to a field, its holder or a length, other than by an assignment to it.
pub type Effect =
  | loses(field: Text, unless_private: List<Text>)
  | zeroes(field: Text)
  | makes(name: Text)    // It holds a new dictionary or the like, which is private.
  | exposes(name: Text)  // What it holds may be held elsewhere too.
  | resizes(name: Text)  // What it holds may have another length.

// An expression's parts are evaluated in order, before it is.
pub type Expression =
  | number(Number)
  | truth(Bool)
  | nothing  // None
  | unknown  // Any other literal, or a value about which nothing is known.
  | variable(Text)
  | field(name: Text, is_key: Bool)  // Unlike a variable, it may raise a KeyError or the like.
  | length(name: Text)               // len(name)
  | affecting(Expression, after: List<Effect>)
  | arithmetic(first: Expression, rest: List<Operation>)   // This goes from left to right.
  | bind(target: Text, value: Expression, origin: Origin)  // target := value
  | choice(condition: Expression, yes: Expression, no: Expression)
  | sequence(List<Expression>)  // A tuple or a list.
  | object(Expression)          // An assigned value that's plainly a string, a list or the like.
  | logic(List<Expression>)     // A comparison, `and`, `or` or `not`.
  | opaque(List<Expression>)    // This may run any code, as a call does.

pub type Target =
  | variable(Text, Origin)
  | unpack(List<Target>)
  | other(Expression)
  | around(before: Expression, Target, after: List<Effect>)

pub type Question = condition | next_item | pattern

// A block that's entered if the test passes.
pub data Arm { line: Int, question: Question, condition: Expression, body: List<Statement> }

// An `except` clause, or a `with` whose object may swallow an exception.
pub data Handler {
  line: Int,
  filter: Expression,   // What's evaluated to see if it matches.
  classes: List<Text>,  // The names of what it catches.
  is_exact: Bool,       // Those are all builtins, so it catches nothing under another name.
  is_bare: Bool,
  is_with: Bool,
  may_catch_slips: Bool,  // It might catch an error from arithmetic or from reading a name.
  body: List<Statement>,
  if_missed: List<Statement>,  // What runs before a raise that it doesn't catch goes on.
}

// The names of an exception's class and its bases. If it isn't exact, there may be others, and the
// statement also runs code that may raise anything.
pub data Raised { classes: List<Text>, is_exact: Bool }

pub data Attempt { body: List<Statement>, handlers: List<Handler>, otherwise: List<Statement> }

pub data Statement { line: Int, kind: Kind }

pub type Kind =
  | assign(targets: List<Target>, value: Expression)  // With no targets, it's only evaluated.
  | branch(arms: List<Arm>, otherwise: List<Statement>)
  | repeat(arm: Arm, otherwise: List<Statement>)
  | attempt(Attempt)
  | protect(body: List<Statement>, cleanup: List<Statement>)  // try and finally
  | break_loop
  | continue_loop
  | return_now
  | raise_now(Raised)
  | dead_end  // The statement before it is sure to have raised.

pub data Name {
  text: Text,
  is_field: Bool,           // Its text is such as self.counted or totals["counted"].
  is_input: Bool,           // It has a value on entry, as a parameter or a global does.
  is_unset_on_entry: Bool,  // It's a plain name, and no input, and the routine itself binds it.
  is_shared: Bool,          // Other code may assign it while the routine is running.
  seems_object: Bool,       // Somewhere it's used as a list, a string or the like.
  is_measured: Bool,        // Its length is followed.
  on_entry: Sort,
  after_call: Sort,  // What other code may give it, if it's shared.
}

pub data Routine {
  name: Text,
  is_top_level: Bool,
  line: Int,
  last_line: Int,
  names: List<Name>,  // All that the body uses, in order of appearance.
  body: List<Statement>,
}

// A name or a field in an equation to keep, which a routine assigns. It may not be a counter.
pub data Assigned { text: Text, is_field: Bool }

// A routine as --keep needs it. It also has each counter among the fields to keep whose holder it
// has, even one that it never mentions.
pub data ForKeeping { routine: Routine, assigned: List<Assigned> }

// Those extra fields would show in the equations that are printed, which mustn't depend on --keep.
// So if there are names to keep, each routine is read both without them and with them.
pub data Reading { routine: Routine, for_keeping: ForKeeping? }

// The first reading is of the top level.
pub data Script { lines: List<Text>, readings: List<Reading> }

// In an equation, `old(x)` is a variable whose name is just that.
pub data Sides { left: Expression, right: Expression }

pub data Unreadable { line: Int?, message: Text }

pub port Python {
  parse_script(source: [u8], kept_names: [Text]) readonly -> Script fails Unreadable
  parse_equation(text: Str) readonly -> Sides fails Unreadable
}

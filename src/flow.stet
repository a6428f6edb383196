// A routine as a graph. Its nodes are points between statements, and each edge does one thing.
import ./form { Form, Variable, combine, unit, whole }
import ./linear { Linear }
import ./syntax { Question }

pub type Node = Size

pub const entry: Node = 0

pub type Action =
  | skip
  | assign(Variable, Linear)
  | forget(Variable)  // The variable may now hold anything.

// The variable that it changes.
pub fn Action.target(self) -> Variable? {
  match self {
    :skip => none
    :assign(variable, _) | :forget(variable) => variable
  }
}

// Why a path takes an edge, when it's not just going on to the next statement.
pub type Event = passes(Question) | misses(Question) | jumps | raises | catches | swallows

// An edge has no line if it's only bookkeeping.
pub data Edge { from: Node, to: Node, action: Action, line: Int? = none, event: Event? = none }

// A path starts at `entry` with any values, and may follow any edge from the node that it's at.
pub data Flow { node_count: Size, edges: List<Edge> }

// Stands for the value that `forget` gives. No routine has so many variables as to reach it.
pub const anything: Variable = 1 << 56

// Returns `form` with `value` in place of `variable`, multiplied by the value's denominator.
pub fn substitute(form: Form, variable: Variable, value: Linear) -> Form {
  change = combine(whole(1), value.numerator, value.denominator.neg(), Form.of(variable))
  combine(value.denominator, form, form.coefficient(variable), change)
}

// Returns what has to be zero before the action, for `form` to be zero after it.
pub fn Action.needs(self, form: Form) -> Form {
  match self {
    :skip => form
    :assign(variable, value) => substitute(form, variable, value)
    :forget(variable) => substitute(form, variable, Linear.of(anything))
  }
}

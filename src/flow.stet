// A routine as a graph. Its nodes are points between statements, and each edge does one thing.
part proofs/flow

import ./form {
  Form, State, Variable, adjusted, adjusted_total, multiplied_total, change_one, combine, unit,
  weight, whole,
}
import ./linear { Linear }
import ./syntax { Question }

pub type Node = Size

pub const entry: Node = 0

pub type Action =
  | skip
  | assign(Variable, Linear)
  | forget(Variable)  // The variable may now hold anything.

// The variable that it changes.
pub fn Action.target(self) -> Variable? {
  match self {
    :skip => none
    :assign(variable, _) | :forget(variable) => variable
  }
}

// Why a path takes an edge, when it's not just going on to the next statement.
pub type Event = passes(Question) | misses(Question) | jumps | raises | catches | swallows

// An edge has no line if it's only bookkeeping.
pub data Edge {
  from: Node,
  to: Node,
  action: Action,
  line: Int? = none,
  event: Event? = none,
  // If it makes an unknown value that's given to several names, those names from left to right.
  given_to: List<Variable> = [],
}

// A path starts at `entry` with any values, and may follow any edge from the node that it's at.
pub data Flow { node_count: Size, edges: List<Edge> }
  where every edge in edges { edge.to != entry and edge.action.target() != unit }

// The flow has these edges, and they lead one after another from the entry to `end`.
pub spec fn Flow.has_path(self, path: [Edge], end: Node) -> Bool {
  decreases path.size

  last = path.last() else return end == entry
  @edges.has(last) and last.to == end and @has_path(path[..path.size - 1], last.from)
}

// What an action means.
pub spec fn Action.allows(self, before: State, after: State) -> Bool {
  match self {
    :skip => after == before
    :forget(variable) => after.differs_only_at(before, variable)
    :assign(variable, value) => after.differs_only_at(before, variable)
      and after.of(variable) * value.denominator.value() == value.numerator.at(before)
  }
}

// A path from the entry, with the values at each point of it.
pub spec data Run { start: State, moves: List<Move> }
pub spec data Move { edge: Edge, after: State }

pub spec fn Run.node(self) -> Node {
  if @moves.last() is some(move) { move.edge.to } else { entry }
}

pub spec fn Run.state(self) -> State {
  if @moves.last() is some(move) { move.after } else { @start }
}

pub spec fn Run.path(self) -> [Edge] { @moves.map(move => move.edge) }

pub spec fn Flow.has_run(self, run: Run) -> Bool {
  decreases run.moves.size

  move = run.moves.last() else return true
  earlier = Run { start: run.start, moves: run.moves[..run.moves.size - 1] }
  @has_run(earlier)
    and @edges.has(move.edge)
    and move.edge.from == earlier.node()
    and move.edge.action.allows(earlier.state(), move.after)
}

// The run ends at the node, and its values are real fractions: their denominator isn't zero.
pub spec fn Flow.leads_to(self, node: Node, run: Run) -> Bool {
  @has_run(run) and run.node() == node and run.state().of(unit) != 0
}

pub spec fn Flow.always_balances(self, node: Node, form: Form) -> Bool {
  every run: Run {
    if @leads_to(node, run) { form.at(run.state()) == 0 }
  }
}

// Stands for the value that `forget` gives. No routine has so many variables as to reach it.
pub const anything: Variable = 1 << 56

// Returns `form` with `value` in place of `variable`, multiplied by the value's denominator.
pub fn substitute(form: Form, variable: Variable, value: Linear) -> Form {
  claim every state: State {
    result.at(state)
      == value.denominator.value() * form.at(state) + weight(form.terms, variable) * (
        value.numerator.at(state) - value.denominator.value() * state.of(variable)
      )
  }

  change = combine(whole(1), value.numerator, value.denominator.neg(), Form.of(variable))
  combine(value.denominator, form, form.coefficient(variable), change)
}

// Returns what has to be zero before the action, for `form` to be zero after it.
pub fn Action.needs(self, form: Form) -> Form {
  claim if self is not :forget(_) {
    every before: State {
      every after: State {
        if @allows(before, after) and result.at(before) == 0 { form.at(after) == 0 }
      }
    }
  } by {
    if self is :assign(variable, value) { substitution_looks_ahead(form, variable, value, result) }
  }

  claim every state: State { result.at(state) == form.at(@outcome(state)) } by {
    outcome_total(self, form, state)
  }

  match self {
    :skip => form
    :assign(variable, value) => substitute(form, variable, value)
    :forget(variable) => substitute(form, variable, Linear.of(anything))
  }
}

// Turns a routine's statements into a flow, which has a path for every way that Python could run
// it.
part lower_expressions, lower_jumps

import ./flow { Action, Edge, Event, Flow, Node, entry }
import ./form { Variable, whole }
import ./linear { Linear }
import ./objects { find_objects, forget_objects }
import ./privacy { Mark, Marks, remove_impossible_losses }
import ./slips { Slips, remove_impossible_slips }
import ./sorts { Giving, Givings, Sorts }
import ./syntax {
  Arm, Attempt, Effect, Expression, Handler, Name, Operation, Origin, Question, Raised, Routine,
  Statement, Target,
}
import ./variables { Variables }

pub type Ending = by_return | by_raise | at_end

// The routine's own edges end at `arrival`. Those from there to `node` forget `objects`, the
// counters that may hold a list or the like, so that they're in no equation.
pub data Exit { arrival: Node, node: Node, objects: List<Variable>, line: Int, ending: Ending }

pub data Lowered { flow: Flow, exits: List<Exit>, variables: Variables, sorts: Sorts }

// The edges that record the inputs' first values lead from the entry to here.
const body_start: Node = 1

type Builder {
  variables: Variables,
  shared_names: List<Name>,
  next_temporary: Variable,
  live_temporaries: List<Variable> = [],
  non_numbers: Set<Variable> = Set(),  // The temporaries that hold None, a list or the like.
  node_count: Size = body_start + 1,
  at: Node = body_start,  // Where the next edge starts.
  line: Int? = none,      // The line that it comes from.
  edges: List<Edge> = [],
  slips: Slips = Map(),
  givings: Givings = Map(),
  marks: Marks = Map(),
  exits: Map<(Int, Ending), Node> = Map(),
  frames: List<Frame> = [],
}

// `taken` has the names in each equation that's taken to be true on entry, if they all have values.
pub fn lower(routine: Routine, taken: [List<Text>] = []) -> Lowered {
  variables = Variables(routine.names)
  var builder = Builder {
    variables,
    shared_names: routine.names.filter(name => name.is_shared),
    next_temporary: variables.first_after_lengths(),
  }

  builder.block(routine.body)
  builder.jump(:leave(routine.last_line, :at_end))
  if not builder.marks.is_empty() {
    remove_impossible_losses(edit builder.edges, edit builder.givings, builder.marks, body_start)
  }

  builder.set_objects_aside()
  builder.record_inputs()

  var flow = builder.flow()
  var sorts = Sorts(flow, builder.givings, builder.variables)
  if not builder.slips.is_empty() {
    numbers = taken.filter(names => builder.variables.are_inputs(names)).flat_map(names => names)
    remove_impossible_slips(edit flow, builder.slips, sorts, builder.variables, numbers)
    sorts = Sorts(flow, builder.givings, builder.variables)  // There are fewer paths now.
  }

  builder.edges = flow.edges
  var exits = List<Exit>()
  for (line, ending), arrival in copy builder.exits {
    objects = sorts.objects_at(arrival)
    exits.push(Exit {
      arrival,
      node: builder.forget_after(arrival, objects),
      objects,
      line,
      ending,
    })
  }

  exits.sort_by(exit => (exit.line, Int(exit.ending)))
  Lowered { flow: builder.flow(), exits, variables: builder.variables, sorts }
}

fn Builder.flow(self) -> Flow { Flow { node_count: @node_count, edges: @edges } }

// Returns the node where they've all been forgotten.
fn Builder.forget_after(edit self, node: Node, variables: [Variable]) -> Node {
  @at = node
  @line = none
  for variable in variables { @act(:forget(variable)) }
  @at
}

fn Builder.set_objects_aside(edit self) {
  @variables.objects = find_objects(@edges, @variables, @non_numbers)
  forget_objects(edit @edges, @variables.objects)
}

// Begins the flow by copying each input that the routine changes.
fn Builder.record_inputs(edit self) {
  changed = Set.of(@edges.filter_map(edge => edge.action.target()))
  @at = entry
  @line = none
  for input in @variables.those(name => name.is_input) {
    if not changed.has(input) or @variables.objects.has(input) { continue }
    on_entry = @variables.keep_on_entry(input)
    @act(:assign(on_entry, Linear.of(input)))
  }

  @fork(body_start)
}

fn Builder.new_node(edit self) -> Node {
  @node_count += 1
  @node_count - 1
}

fn Builder.act(edit self, action: Action, given_to: [Variable] = []) {
  to = @new_node()
  @edges.push(Edge { from: @at, to, action, line: @line, given_to })
  @at = to
}

// Adds a way to go to `to`, and stays here.
fn Builder.fork(edit self, to: Node, event: Event? = none) {
  @edges.push(Edge { from: @at, to, action: :skip, line: @line, event })
}

// Goes on from `node`, which other edges may lead to.
fn Builder.join(edit self, node: Node) {
  @fork(node)
  @at = node
}

fn Builder.block(edit self, statements: [Statement]) {
  for statement in statements { @statement(statement) }
}

fn Builder.statement(edit self, statement: Statement) {
  @line = statement.line
  match statement.kind {
    :assign(targets, value) => @assignment(targets, value)
    :branch(arms, otherwise) => @branch(arms, otherwise)
    :repeat(arm, otherwise) => @repeat(arm, otherwise)
    :attempt(attempt) => @attempt(attempt)
    :protect(body, cleanup) => @protect(body, cleanup)
    :break_loop => @jump(:break_loop, :jumps)
    :continue_loop => @jump(:continue_loop, :jumps)
    :return_now => @jump(:leave(statement.line, :by_return), :jumps)
    :raise_now(raised) => @jump(:raise(statement.line, raised), :raises)
    :dead_end => @at = @new_node()
  }
}

fn Builder.branch(edit self, arms: [Arm], otherwise: [Statement]) {
  after = @new_node()
  for arm in arms {
    if_not = @enter(arm)
    @block(arm.body)
    @fork(after)
    @at = if_not
  }

  @block(otherwise)
  @join(after)
}

fn Builder.repeat(edit self, arm: Arm, otherwise: [Statement]) {
  head = @new_node()
  after = @new_node()
  @join(head)
  if_not = @enter(arm)

  @frames.push(:repeat(head, after))
  @block(arm.body)
  _ = @frames.pop()
  @fork(head)

  @at = if_not
  @block(otherwise)
  @join(after)
}

// Goes on from where the arm's test has passed, and returns the node where it has failed.
fn Builder.enter(edit self, arm: Arm) -> Node {
  @line = arm.line
  @operate_on(@evaluate(arm.condition))
  @release_temporaries()
  @split(arm.question, arm.condition)
}

// Only a literal is sure to go one way.
fn Builder.split(edit self, question: Question, condition: Expression) -> Node {
  known: Bool? = match condition {
    :truth(value) => value
    :number(number) => not number.numerator.is_zero()
    else => none
  }

  if_so = @new_node()
  if_not = @new_node()
  if known != false { @fork(if_so, :passes(question)) }
  if known != true { @fork(if_not, :misses(question)) }
  @at = if_so
  if_not
}

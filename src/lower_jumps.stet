// Where control goes when it doesn't go on to the next statement: out of loops, into handlers, and
// through `finally` blocks.
part of lower

type Jump =
  | break_loop
  | continue_loop
  | leave(line: Int, ending: Ending)
  // A raise statement, which is an exit unless it's caught.
  | raise(line: Int, raised: Raised)
  | exception  // Any exception, from code that we can't see.
  | slip  // A TypeError, a NameError or the like, from arithmetic or from reading a name.
  | missing(is_key: Bool)  // A KeyError or an AttributeError, from a field.

// The jumps that have reached the edge of a `try`, each with the node where it waits. They're sent
// on once the whole body has been added.
type Waiting = Map<Jump, Node>

// A statement around the one that's being added.
type Frame = repeat(head: Node, after: Node) | handlers(Waiting) | cleanup(Waiting)

// Returns none for an exception that leaves the routine, since that isn't followed.
fn Builder.destination(edit self, jump: Jump) -> Node? {
  is_exception = jump is :raise(_, _) | :exception | :slip | :missing(_)
  for edit frame in reverse @frames {
    match edit frame {
      :repeat(head, after) => {
        if jump is :continue_loop { return head }
        if jump is :break_loop { return after }
      }
      :handlers(_) if not is_exception => {}
      :handlers(waiting) | :cleanup(waiting) => {
        if not waiting.has(jump) {
          waiting[jump] = @node_count
          @node_count += 1
        }

        return waiting[jump]
      }
    }
  }

  match jump {
    :leave(line, ending) => @exit_node(line, ending)
    :raise(line, _) => @exit_node(line, :by_raise)
    :exception | :slip | :missing(_) => none
    :break_loop | :continue_loop => panic("Python refuses these outside a loop")
  }
}

// A line has one exit, though a `finally` block is added once for each way into it.
fn Builder.exit_node(edit self, line: Int, ending: Ending) -> Node {
  if not @exits.has((line, ending)) { @exits[(line, ending)] = @new_node() }
  @exits[(line, ending)]
}

fn Builder.may_jump(edit self, jump: Jump, event: Event? = none) {
  if @destination(jump) is some(node) { @fork(node, event) }
}

// Nothing reaches what's added next.
fn Builder.jump(edit self, jump: Jump, event: Event? = none) {
  @may_jump(jump, event)
  @at = @new_node()
}

fn Builder.may_raise(edit self) { @may_jump(:exception, :raises) }

fn Builder.may_slip(edit self) { @may_jump(:slip, :raises) }

fn Builder.may_slip_unless_numbers(edit self, variables: [Variable], jump: Jump = :slip) {
  node = @destination(jump) else return
  @slips[@edges.size] = copy variables
  @fork(node, :raises)
}

fn Builder.pop_waiting(edit self) -> Waiting {
  match @frames.pop() {
    some(:handlers(waiting) | :cleanup(waiting)) => waiting
    else => panic("each statement removes the frame that it added")
  }
}

fn Builder.attempt(edit self, attempt: Attempt) {
  after = @new_node()
  @frames.push(:handlers(Map()))
  @block(attempt.body)
  waiting = @pop_waiting()
  @block(attempt.otherwise)
  @fork(after)

  starts = attempt.handlers.map(_ => @new_node())
  for jump, node in waiting {
    @at = node
    @dispatch(jump, attempt.handlers, starts)
  }

  for i, handler in attempt.handlers {
    @at = starts[i]
    @block(handler.body)
    @fork(after)
  }

  @at = after
}

type Catching = impossible | possible | sure

fn catching_of(handler: Handler, jump: Jump) -> Catching {
  match jump {
    _ if handler.is_bare => :sure
    :raise(_, raised) if raised.classes.any(class => handler.classes.has(class)) => :sure
    :raise(_, raised) if raised.is_exact and handler.is_exact => :impossible
    :slip if not handler.may_catch_slips => :impossible
    :missing(is_key)
      if handler.is_exact
        and not classes_of_missing(is_key).any(class => handler.classes.has("builtins.{class}")) =>
          :impossible
    else => :possible
  }
}

fn classes_of_missing(is_key: Bool) -> List<Text> {
  own: List<Text> = if is_key { ["KeyError", "LookupError"] } else { ["AttributeError"] }
  own + ["Exception", "BaseException"]
}

// Sends an exception to each handler that might catch it, and on outward unless one surely does.
fn Builder.dispatch(edit self, jump: Jump, handlers: [Handler], starts: [Node]) {
  for i, handler in handlers {
    @line = handler.line
    _ = @evaluate(handler.filter)
    @release_temporaries()
    catching = catching_of(handler, jump)
    if catching != :impossible {
      @fork(starts[i], if handler.is_with { :swallows } else { :catches })
    }

    if catching == :sure { return }
    if jump is :raise(_, _) { @block(handler.if_missed) }
  }

  @may_jump(jump)
}

// Each way out of the body gets its own copy of the cleanup, so that their equations aren't mixed.
fn Builder.protect(edit self, body: [Statement], cleanup: [Statement]) {
  @frames.push(:cleanup(Map()))
  @block(body)
  waiting = @pop_waiting()
  finished = @at
  for jump, node in waiting {
    @at = node
    @block(cleanup)
    @may_jump(jump)
  }

  @at = finished
  @block(cleanup)
}

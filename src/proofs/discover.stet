// If no edge breaks an equation, then by induction no path does.
part of discover

spec fn starts_empty(found: [Equations?]) -> Bool {
  found.get(entry) is some(some(known)) and known.rows.is_empty()
}

spec fn carries(known: Equations, action: Action, row: Form) -> Bool {
  every before: State {
    every after: State {
      if known.hold_in(before) and action.allows(before, after) { row.at(after) == 0 }
    }
  }
}

spec fn is_sound(found: [Equations?], edge: Edge) -> Bool {
  some(some(before)) = found.get(edge.from) else return true
  found.get(edge.to) is some(some(after))
    and every row in after.rows { carries(before, edge.action, row) }
}

proof fn holds_on_run(flow: Flow, found: [Equations?], run: Run) {
  require starts_empty(found), every edge in flow.edges { is_sound(found, edge) }
  decreases run.moves.size
  claim if flow.has_run(run) {
    found.get(run.node()) is some(some(known)) and known.hold_in(run.state())
  }

  if run.moves.size > 0 {
    holds_on_run(flow, found, Run { start: run.start, moves: run.moves[..run.moves.size - 1] })
  }
}

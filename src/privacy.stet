// Two holders may be one object, unless one has a dictionary that the routine made, and hasn't yet
// copied, stored or handed on. This follows, line by line, which names have such a private one.
import ./flow { Edge, Node }
import ./sorts { Givings }

pub type Mark =
  | exposes(Text)
  | makes(Text)
  | unless_private(List<Text>)  // The edge's field isn't lost if any of these names is private.

// By the node that the edge leads to, which no other edge does.
pub type Marks = Map<Node, Mark>

pub fn remove_impossible_losses(
  edit edges: [Edge],
  edit givings: Givings,
  marks: Marks,
  start: Node,
) {
  exposed = exposed_names(edges, marks, start)
  for edit edge in edges {
    if marks.get(edge.to) is some(:unless_private(names))
        and not (exposed.get(edge.from) is some(known) and names.all(name => known.has(name))) {
      edge.action = :skip
      _ = givings.swap_remove(edge.to)
    }
  }
}

// The names that aren't private at each node, on some path to it. They're all unset at the start.
fn exposed_names(edges: [Edge], marks: Marks, start: Node) -> Map<Node, Set<Text>> {
  var exposed = Map<Node, Set<Text>>()
  exposed[start] = Set<Text>()
  loop {
    var is_finished = true
    for edge in edges {
      var after = copy (exposed.get(edge.from) else continue)
      if marks.get(edge.to) is some(mark) {
        match mark {
          :exposes(name) => after.add(name)
          :makes(name) => { _ = after.swap_remove(name) }
          :unless_private(_) => {}
        }
      }

      if exposed.get(edge.to) is some(known) {
        if known.has_all(after) { continue }
        after.add_all(known)
      }

      exposed[edge.to] = after
      is_finished = false
    }

    if is_finished { return exposed }
  }
}

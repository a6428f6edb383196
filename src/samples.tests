// Small forms for tests, written as their coefficients: the constant first, and then each
// variable's.
import ./flow { Action, Edge, Flow }
import ./form { Form, combine, whole }
import ./linear { Linear }

pub type Small = Int where -3 <= it <= 3

pub fn form_of(coefficients: [Int]) -> Form {
  var sum = Form.zero()
  for variable, coefficient in coefficients {
    sum = combine(whole(1), sum, whole(coefficient), Form.of(variable))
  }

  sum
}

pub fn linear_of(coefficients: [Int], denominator: Int = 1) -> Linear {
  Linear(form_of(coefficients), whole(denominator))
}

// Flows of four nodes and three variables, which are few enough for edges to meet and interfere.
pub type SmallNode = Int where 0 <= it <= 3
pub type SmallVariable = Int where 1 <= it <= 3

pub type SmallAction =
  | skip
  | forget(SmallVariable)
  | assign(SmallVariable, [Small; 4], SmallVariable)

pub data SmallEdge { from: SmallNode, to: SmallNode, action: SmallAction }

// Each variable is given a value on the way in, so that there are equations to lose.
pub fn flow_of(edges: [SmallEdge]) -> Flow {
  var all = [1, 2, 3].map(n => Edge { from: n - 1, to: n, action: :assign(n, linear_of([n])) })
  for edge in edges {
    action: Action = match edge.action {
      :skip => :skip
      :forget(variable) => :forget(variable)
      :assign(variable, terms, denominator) => :assign(variable, linear_of(terms, denominator))
    }

    all.push(Edge { from: edge.from + 3, to: edge.to + 3, action })
  }

  Flow { node_count: 7, edges: all }
}

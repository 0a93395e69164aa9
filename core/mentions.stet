// What it means to mention a variable, for claims. None of this is ever run.

import ./model { Definition, Expr, Test }
import ./rules { Node, NodeId, Operand, Shape }

// Says whether any of the names appears anywhere in the formula.
pub spec fn appears_in(names: SpecSet<Text>, expr: Expr) -> Bool {
  match expr {
    :number(_) => false
    :name(name) => names.has(name)
    :sum(parts) | :product(parts) | :call(_, parts) => any part in parts { appears_in(names, part) }
    :negative(inner) | :reciprocal(inner) => appears_in(names, inner)
    :power(base, exponent) => appears_in(names, base) or appears_in(names, exponent)
    :piecewise(pieces, last) => appears_in(names, last) or any piece in pieces {
      appears_in_test(names, piece.0) or appears_in(names, piece.1)
    }
  }
}

pub spec fn appears_in_test(names: SpecSet<Text>, test: Test) -> Bool {
  match test {
    :compare(left, _, right) => appears_in(names, left) or appears_in(names, right)
    :all(parts) | :any(parts) => any part in parts { appears_in_test(names, part) }
    :opposite(inner) => appears_in_test(names, inner)
  }
}

// Says whether each definition is among the names exactly if one of them appears in its formula.
pub spec fn is_closed(names: SpecSet<Text>, definitions: [Definition]) -> Bool {
  every definition in definitions {
    names.has(definition.name) == appears_in(names, definition.formula)
  }
}

// Says whether the names are the variable, and the definitions that mention it.
pub spec fn are_mentions(names: SpecSet<Text>, definitions: [Definition], variable: Text) -> Bool {
  names.has(variable) and is_closed(names, definitions) and every name: Text {
    if names.has(name) {
      name == variable or any definition in definitions { definition.name == name }
    }
  }
}

pub spec fn output_names(definitions: [Definition]) -> [Text] {
  definitions.filter(definition => definition.is_output).map(definition => definition.name)
}

// Some names, and the nodes that mention them.
pub spec data Marks { names: SpecSet<Text>, nodes: SpecSet<NodeId> }

pub spec fn Marks.has(self, operand: Operand) -> Bool { @nodes.has(operand.node) }

pub spec fn Marks.has_any(self, operands: [Operand]) -> Bool {
  any operand in operands { @has(operand) }
}

// Says whether the test or the value of any of these pieces is marked.
pub spec fn Marks.has_any_side(self, sides: [(Operand, Operand)]) -> Bool {
  any side in sides { @has(side.0) or @has(side.1) }
}

// Says whether a node is marked exactly if one of its operands is. A variable can be either.
pub spec fn Marks.obey(self, id: NodeId, shape: Shape) -> Bool {
  shape is :variable(_)
    or @nodes.has(id) == any operand in shape.operand_list() { @nodes.has(operand) }
}

// Says whether each name is marked exactly if its node is.
pub spec fn Marks.agree(self, named: Map<Text, Operand>) -> Bool {
  every name, operand in named { @has(operand) == @names.has(name) }
}

// Says whether the marked nodes and definitions are those that are made from the marked variables.
pub spec fn Marks.fit(
  self,
  nodes: [Node],
  variables: Map<Text, Operand>,
  definitions: Map<Text, Operand>,
) -> Bool {
  (every id, node in nodes { @obey(NodeId(id), node.shape) })
    and @agree(variables)
    and @agree(definitions)
}

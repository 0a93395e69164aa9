// The ways in which a test can compare two numbers.

pub table Relation | symbol: Str | if_less: Bool | if_equal: Bool | if_greater: Bool {
  less             | "<"         | true          | false          | false
  at_most          | "<="        | true          | true           | false
  equal            | "=="        | false         | true           | false
  unequal          | "!="        | true          | false          | true
  at_least         | ">="        | false         | true           | true
  greater          | ">"         | false         | false          | true
}

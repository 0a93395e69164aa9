// Counts the times that a base's stillness goes into another node's tests, for cases.stet.

import ./rules { NodeId }

// A base is overused when its count reaches the limit. With no limit, nothing is counted.
pub type Uses { limit: Size?, counts: Map<NodeId, Size> = Map(), overused: NodeId? = none }

pub fn Uses.new(limit: Size? = none) -> Uses { Uses { limit } }

pub fn Uses.note(edit self, base: NodeId?) {
  (id, limit) = (base else return, @limit else return)
  @counts.get_or_insert(id, 0) += 1
  if @counts.get(id) == limit { @overused = id }
}

// Returns the last base to become overused since this was last called.
pub fn Uses.take_overused(edit self) -> NodeId? { @overused.take() }

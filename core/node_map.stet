// A map from nodes that's cheap to copy once it's been shared, so that each pair of variables can
// change a few entries of its own.

import ./rules { NodeId }

pub type NodeMap<V: Owned> { own: Map<NodeId, V> = Map(), shared: Frozen<Map<NodeId, V>>? = none }

pub fn NodeMap.new() -> NodeMap<V> { NodeMap {} }

pub fn NodeMap.get(self, id: NodeId) -> read V? { @own.get(id) else (try @shared).get(id) }

pub fn NodeMap.put(edit self, id: NodeId, take value: V) { @own[id] = value }

pub fn NodeMap.share(edit self) {
  require @shared is none

  @shared = Frozen.of(replace(edit @own, Map()))
}

// The terms behind the claims about the tree.
part of obstacles

spec fn is_leaf(shape: Shape, nodes: [Node]) -> Bool {
  any node in nodes { node.shape is some(leaf) and identical(leaf, shape) }
}

// Whether this node's box is around every shape that a search skips when it misses the box.
spec fn holds_its_shapes(nodes: [Node], at: Int) -> Bool {
  0 <= at < nodes.size and at < nodes[at].end <= nodes.size and every below in at..nodes[at].end {
    if nodes[below].shape is some(shape) { encloses(nodes[at].bounds, bounds_of(shape)) }
  }
}

spec fn encloses(outer: Bounds, inner: Bounds) -> Bool {
  opaque
  spans(outer.low.x, outer.high.x, inner.low.x, inner.high.x)
    and spans(outer.low.y, outer.high.y, inner.low.y, inner.high.y)
    and spans(outer.low.z, outer.high.z, inner.low.z, inner.high.z)
}

// A scene's shapes have no NaNs, but their type doesn't say so.
spec fn spans(low: F64, high: F64, inner_low: F64, inner_high: F64) -> Bool {
  not (inner_low < low or inner_high > high)
}

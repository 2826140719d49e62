// The laws about which keys a range has, which every rule rests on.
part of proved

// This is what "covers" means in every other claim, so it's stated by the keys' own order.
pub proof fn a_range_has_the_keys_between_its_edges<K: FeedKey>(range: Range<K>, key: K) {
  claim range.has(key)
    == ((range.from is :start
        or (range.from is :before(first) and first <= key)
        or (range.from is :after(low) and low < key))
      and (range.to is :end
        or (range.to is :after(last) and key <= last)
        or (range.to is :before(high) and key < high)))
}

// Pages that meet at an edge neither share a key nor miss one.
pub proof fn an_edge_divides_the_keys<K: FeedKey>(edge: Edge<K>, key: K) {
  claim Range { from: edge, to: :end }.has(key) == edge.is_below(key)
  claim Range { from: :start, to: edge }.has(key) != edge.is_below(key)
}

pub proof fn a_range_with_a_key_is_not_backward<K: FeedKey>(range: Range<K>, key: K) {
  require range.has(key)
  claim range.from.precedes(range.to) and not range.to.precedes(range.from)
}

// `FeedKey`'s claims would let a type never call a gap empty. Int always does, so each of its
// holes has a key.
pub proof fn a_range_with_no_int_is_empty(range: Range<Int>) {
  claim range.is_empty() == not any key: Int { range.has(key) }

  prove range.is_empty() or range.has(match range.from {
    :before(first) => first
    :after(low) if low < Int.max_value() => low + 1
    else => Int.min_value()
  })
}

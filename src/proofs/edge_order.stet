// The laws of the order of edges. The prover applies each wherever it meets what's after `about`,
// so other proofs don't have to look at how keys are compared, and are alike for every key type.
part of range

proof fn one_edge_is_lower<K: FeedKey>(a: Edge<K>, b: Edge<K>) {
  about is_lower(a, b)
  claim is_lower(a, b) == (a != b and not is_lower(b, a))
  claim if a is :end or b is :start { not is_lower(a, b) }

  // Each law looks inside at once, since a search that tries all else first may not get there.
  unfold is_lower(a, b)
  unfold is_lower(b, a)
}

// For a record of many fields, this is much quicker to prove of keys than of edges.
proof fn keys_are_in_order<K: FeedKey>(a: K, b: K, c: K) {
  claim if a <= b and b <= c { a <= c }
  claim if a < b and b <= c { a < c }
  claim if a <= b and b < c { a < c }
  claim if a < b and b < c { a < c }
}

proof fn lower_is_transitive<K: FeedKey>(a: Edge<K>, b: Edge<K>, c: Edge<K>) {
  about is_lower(a, b), is_lower(b, c)
  claim if is_lower(a, b) and is_lower(b, c) { is_lower(a, c) }

  if a is :before(low) | :after(low)
      and b is :before(middle) | :after(middle)
      and c is :before(high) | :after(high) {
    keys_are_in_order(low, middle, high)
  }

  unfold is_lower(a, b)
  unfold is_lower(b, c)
  unfold is_lower(a, c)
}

proof fn no_edge_is_on_a_key<K: FeedKey>(edge: Edge<K>, key: K) {
  about is_lower(:before(key), edge)
  claim is_lower(:before(key), edge) != is_lower(edge, :after(key))

  unfold is_lower(:before(key), edge)
  unfold is_lower(edge, :after(key))
}

proof fn edges_follow_their_keys<K: FeedKey>(a: K, b: K) {
  about is_lower(:after(a), :after(b))
  claim is_lower(:after(a), :after(b)) == (a < b)

  unfold is_lower(:after(a), :after(b))
}

pub proof fn keys_can_be_sorted<K: FeedKey>(keys: [K]) {
  claim is_strict_weak_order(keys, (a, b) => a < b)

  // With lists of lists in the keys, the prover doesn't find this from how they're compared.
  prove every a in keys {
    every b in keys {
      every c in keys { not (a < b and b < a) and (not a < c or a < b or b < c) }
    }
  } by {
    keys_are_comparable(a, b, c)
  }
}

proof fn keys_are_comparable<K: FeedKey>(a: K, b: K, c: K) {
  claim not (a < b and b < a)
  claim not a < c or a < b or b < c

  // If b is neither above a nor below c, then c <= b <= a.
  keys_are_in_order(c, b, a)
}

pub proof fn edges_are_beside_their_key<K: FeedKey>(own: K, key: K) {
  claim Edge<K>.before(own).is_below(key) == (own <= key)
  claim Edge<K>.after(own).is_below(key) != (key <= own)
}

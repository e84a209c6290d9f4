// The key that a search is for. Every comparison is made, and counted, here.

// All that a search can do with the key. It can't read it or copy it, so it can't make a comparison
// that isn't counted.
pub trait Wanted {
  type Key: Copy + Owned

  is_after(edit self, other: Self.Key) -> Bool
    claim result == (old self).is_past(other)
    claim @is_like(old self), @cost() == (old self).cost() + 1

  // What `is_after` would return.
  spec is_past(self, other: Self.Key) -> Bool

  // How many of the map's keys are before this one, which is the answer that a search has to find.
  spec rank(self) -> Int

  // How many comparisons have been made.
  spec cost(self) -> Int
}

// They differ at most in their cost.
pub inline spec fn Wanted.is_like(self, other: Self) -> Bool {
  @rank() == other.rank() and every key: Self.Key { @is_past(key) == other.is_past(key) }
}

pub type Counted<K: Ordered + Copy + Owned> {
  key: read K,
  pub readonly comparisons: Size,
  keys_before: ProofOnly<Int>,
}

pub inline fn Counted.new(key: read K, keys_before: ProofOnly<Int>) -> Counted<K> {
  Counted { key, comparisons: 0, keys_before }
}

pub inline fn Counted.matches(edit self, other: K) -> Bool {
  claim result == (other == @key), identical(@key, old @key)
  claim @comparisons == old @comparisons + comparisons_made()

  @comparisons += 1
  is_same(other, @key)
}

pub Counted<K> is Wanted {
  Key = K

  inline fn is_after(edit self, other: K) -> Bool {
    claim @comparisons == old @comparisons + comparisons_made()

    @comparisons += 1
    is_less(other, @key)
  }

  spec fn is_past(self, other: K) -> Bool { other < @key }

  spec fn rank(self) -> Int { @keys_before }

  spec fn cost(self) -> Int { @comparisons }
}

// How many comparisons the call that's being claimed has really made.
pub spec fn comparisons_made() -> Int { is_less.calls.size + is_same.calls.size }

// The comparisons themselves are functions, so that a claim can count their calls.

inline fn is_less<K: Ordered>(a: K, b: K) -> Bool { a < b }

inline fn is_same<K: Ordered>(a: K, b: K) -> Bool { a == b }

// The search that a call starts with, and the move of its finger afterwards. They're apart because
// a call may change the tree in between, or move no finger at all.

part of fingermap

// Where a search ended: on the key's entry, or else on the one that would follow it.
type Landing { place: Place, is_found: Bool, comparisons: Size, follower: Follower }

// The finger that's to end up where a search did.
type Follower = named(named.FingerId) | automatic(automatic.Choice)

inline fn FingerMap.locate(self, key: read K, finger: Finger?) -> Landing {
  // The search ends on the first entry that isn't before the key, wherever it started.
  claim @tree.has_place(result.place, @rank_of(key))
  claim result.is_found == (@keys().get(@rank_of(key)) == key)
  claim @can_move(result.follower, @rank_of(key)), result.follower.is_for(finger)
  claim @spares_far_seats(result.follower, key), @spares_resting_seats(result.follower, key)
  claim @is_cheap(result.comparisons, key, finger)

  var wanted = Counted.new(key, proof_only(@rank_of(key)))
  (place, follower) = @search(finger, edit wanted)
  proof @tree.reads_by_rank(place)
  is_found = @tree.key_at(place) is some(other) and wanted.matches(other)
  Landing { place, is_found, comparisons: wanted.comparisons, follower }
}

inline fn FingerMap.search(self, finger: Finger?, edit wanted: Counted<K>) -> (Place, Follower) {
  if finger is some(held) {
    return (search.from_place(@tree, @place_of(held), edit wanted), :named(held.id))
  }

  (place, choice) = @fingers.automatic.search(@tree, edit wanted)
  (place, :automatic(choice))
}

inline fn FingerMap.move(edit self, follower: Follower, place: Place) {
  proved require @tree.has_slot(place), @can_move(follower, @tree.rank(place))
  claim identical(@tree, old @tree), @has_keys_of(old self)
  claim every finger: Finger? {
    if follower.is_for(finger) {
      @holds(finger)
        and @rank_on(finger) == @tree.rank(place)
        and @kept_other_fingers(old self, finger)
    }
  }

  claim every seat in 1..=automatic.finger_count {
    if follower.leaves_alone(seat) { @rank_in(seat) == (old self).rank_in(seat) }
  }

  claim if follower.near_seat() is some(seat) { @took_automatic(old self, seat) }

  proof @fingers_are_on_their_keys()
  match follower {
    :named(id) => @fingers.named.move(id, place)
    :automatic(choice) => @fingers.automatic.move(choice, place)
  }
}

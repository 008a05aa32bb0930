// The windows that can be open.
pub type Number = Int where 1 <= it <= 999, "Windows are numbered from 1 to 999."

pub type Place = numbered(Number) | shared(code: Text) | bench

// Chains are saved under these, so they mustn't change.
pub table key_for(place: Place) -> Text {
  :numbered(number) => "{number}"
  :shared(code)     => "shared/{code}"
  :bench            => "bench"
}

// What an older page saved has keys of its own, so that a tab that's slow to take it in can't put
// it over what another has played.
pub fn old_key_for(place: Place) -> Text { "old/{key_for(place)}" }

// Saving one window's chain never replaces another's, and an older page's never replaces this
// one's.
pub proof fn has_its_own_key(place: Place, other: Place) {
  claim (key_for(place) == key_for(other)) == (place == other)
  claim (old_key_for(place) == old_key_for(other)) == (place == other)
  claim old_key_for(place) != key_for(other)
}

// The windows that can be open.
pub type Number = Int where 1 <= it <= 999, "Windows are numbered from 1 to 999."

pub type Place = numbered(Number) | shared(code: Text) | bench

// Chains are saved under these, so they mustn't change.
pub table key_for(place: Place) -> Text {
  :numbered(number) => "{number}"
  :shared(code)     => "shared/{code}"
  :bench            => "bench"
}

// Saving one window's chain never replaces another's.
pub proof fn has_its_own_key(place: Place, other: Place) {
  claim (key_for(place) == key_for(other)) == (place == other)
}

test "the weasel pops on the 37th beat, and again each time around" {
  expect note(36, [:right]) == 880.0 and note(84, [:right]) == 880.0
  expect note(37, [:right]) is none
}

test "a backward toy reverses the tune, and an idle one sours it" {
  for beat in 0..48 {
    expect note(beat, [:right, :backward]) == note(47 - beat, [:right])
  }

  expect note(3, [:idle]) != note(3, [:right])
}

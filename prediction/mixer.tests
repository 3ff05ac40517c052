test weights {
  [0, 0, 0]          => (85, 85, 86)
  [9000, 100, 9000]  => (0, 256, 0)
  [9000, 100, 100]   => (0, 128, 128)
  [1000, 1090, 9000] => (173, 83, 0)
}

test "the mix turns to whichever guess has lately been right" {
  guesses = [[u16(100); region_size], [200; region_size], [65_535; region_size]]
  var mixer = Mixer.new()
  for right in [1, 2, 0] {
    for _ in 0..8 {
      mixer.mix(guesses)
      mixer.learn(guesses[right])
    }

    expect mixer.mixed.all(count => (Int(count) - guesses[right][0]).abs() <= 50)
  }
}

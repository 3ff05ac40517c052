// Mixes three guesses at a region, favoring those that have lately been nearest. Which is best
// depends on the place: smoothing wins where there's mostly noise, and loses at an edge.

import ./rows { Region, region_size }

// Weights are in 256ths.
pub const whole = 256

pub type Weight = Int where 0 <= it <= whole

// A total of a guess's distances from the truth, in which each view counts for three quarters as
// much as the next.
pub type RecentError = Int where 0 <= it <= 4 * rows.max_distance

pub type Mixer {
  guesses: [Region; 3] = [[0; region_size]; 3],
  guess_errors: [RecentError; 3] = [0; 3],
  pub readonly mixed: Region = [0; region_size],
  pub error: RecentError = 0,
}

pub fn Mixer.new() -> Mixer { Mixer {} }

// Whether the mix is a weighted mean of these guesses, and of nothing else.
pub spec fn Mixer.is_mix_of(self, guesses: [Region; 3]) -> Bool {
  (a, b, c) = weights(@guess_errors)
  a + b + c == whole and every k in 0..region_size {
    @mixed[k] == (a * guesses[0][k] + b * guesses[1][k] + c * guesses[2][k] + whole / 2) / whole
  }
}

pub inline fn Mixer.mix(edit self, guesses: [Region; 3]) {
  claim @error == old @error and @is_mix_of(guesses)

  (first, second, third) = weights(@guess_errors)
  @guesses = guesses
  for k in 0..region_size {
    sum = u32(first) * guesses[0][k] + u32(second) * guesses[1][k] + u32(third) * guesses[2][k]
    @mixed[k] = u16((sum + whole / 2) / whole)
  }
}

// Scores the latest guesses and their mix.
pub inline fn Mixer.learn(edit self, actual: Region) {
  claim @error == 3 * old @error / 4 + rows.absolute_errors(@mixed, actual)
  claim @mixed == old @mixed

  for i in 0..3 {
    @guess_errors[i] = with_miss(@guess_errors[i], @guesses[i], actual)
  }

  @error = with_miss(@error, @mixed, actual)
}

inline fn with_miss(error: RecentError, guess: Region, actual: Region) -> RecentError {
  3 * error / 4 + rows.distance(guess, actual)
}

// Rounding the running totals keeps the sum whole, and gives nothing to a guess with no merit.
inline fn weights(errors: [RecentError; 3]) -> (Weight, Weight, Weight) {
  least = min(errors[0], min(errors[1], errors[2]))
  (a, b, c) = (merit(errors[0], least), merit(errors[1], least), merit(errors[2], least))
  first = whole * a / (a + b + c)
  first_two = whole * (a + b) / (a + b + c)
  (first, first_two - first, whole - first_two)
}

// Returns the weight of a guess beside the best one's, which is whole. It's the ratio of their
// errors to the eighth power.
pub inline fn merit(error: RecentError, least: RecentError) -> Weight {
  require least <= error
  claim if error == least { result == whole }

  ratio = whole * (least + 1) / (error + 1)
  squared = ratio * ratio / whole
  fourth = squared * squared / whole
  fourth * fourth / whole
}

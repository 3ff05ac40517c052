// The prediction of version 1 of the format, written the slow and obvious way. It keeps every view,
// works on one count at a time, and shares no code with the package.

type Guesses { errors: List<Int> = [0, 0, 0], mix_error: Int = 0 }
type Region { speed: Int = 0, neighbors: Guesses = Guesses {}, opposite: Guesses = Guesses {} }

pub type Model { width: Int, turn: Int, views: List<List<Int>>, regions: List<Region> }

pub fn Model.new(width: Int, turn: Int) -> Model {
  Model { width, turn, views: [], regions: List.filled(width.ceil_div(32), Region {}) }
}

fn up(a: Int, b: Int) -> Int { (a + b + 1) / 2 }
fn down(a: Int, b: Int) -> Int { (a + b) / 2 }
fn blur(left: Int, middle: Int, right: Int) -> Int { down(up(left, right), middle) }

// The count at x in the view of this age, where the latest has age 1.
fn Model.at(self, age: Int, x: Int) -> Int {
  if @views.is_empty() { return 0 }
  @views[max(@views.size - age, 0)][x.clamp(0, @width - 1)]
}

fn Model.moved(self, age: Int, x: Int, speed: Int) -> Int {
  reads = [0, 1, 2, 3].map(quarter => @at(age, (4 * x - speed + quarter).floor_div(4)))
  down(up(reads[0], reads[2]), up(reads[1], reads[3]))
}

fn Model.neighbor_guesses(self, x: Int) -> [Int; 3] {
  speed = @regions[x / 32].speed
  [
    (@at(1, x) + @moved(1, x, speed) - @moved(2, x, speed)).clamp(0, 65_535),
    blur(@moved(1, x - 1, speed), @moved(1, x, speed), @moved(1, x + 1, speed)),
    up(@at(1, x), @at(2, x)),
  ]
}

fn Model.has_opposite(self) -> Bool { @turn >= 4 and @views.size > @turn.ceil_div(2) }

// The ray at x from the other side, for the view that's `ahead` of the one being coded.
fn Model.mirrored(self, ahead: Int, x: Int, center: Int) -> Int {
  place = 2 * center - 256 * x.clamp(0, @width - 1)
  (whole, t) = (place.floor_div(256), place.floor_mod(256))
  a = -(t * (256 - t) * (512 - t) / 24_576)
  c = (256 + t) * t * (512 - t) / 8192
  d = -((256 + t) * t * (256 - t) / 24_576)

  var sum = 2048
  for i, weight in [a, 4096 - a - c - d, c, d] {
    detector = whole - 1 + i
    sum += weight * up(@at(@turn / 2 - ahead, detector), @at(@turn.ceil_div(2) - ahead, detector))
  }

  sum.floor_div(4096).clamp(0, 65_535)
}

fn Model.opposite_guesses(self, x: Int, center: Int) -> [Int; 3] {
  last = [-1, 0, 1].map(side => @mirrored(-1, x + side, center))
  now = [-1, 0, 1].map(side => @mirrored(0, x + side, center))
  blurred = blur(now[0], now[1], now[2])
  [
    now[1],
    down(blurred, up(last[1], @mirrored(1, x, center))),
    (@at(1, x) + blurred - blur(last[0], last[1], last[2])).clamp(0, 65_535),
  ]
}

fn merit(error: Int, least: Int) -> Int {
  var ratio = 256 * (least + 1) / (error + 1)
  for _ in 0..3 { ratio = ratio * ratio / 256 }
  ratio
}

fn Guesses.mix(self, guesses: [Int; 3]) -> Int {
  least = min(@errors[0], min(@errors[1], @errors[2]))
  (a, b, c) = (merit(@errors[0], least), merit(@errors[1], least), merit(@errors[2], least))
  (first, first_two) = (256 * a / (a + b + c), 256 * (a + b) / (a + b + c))
  (first * guesses[0] + (first_two - first) * guesses[1] + (256 - first_two) * guesses[2] + 128)
    / 256
}

pub fn Model.predict(self, x: Int, center: Int) -> Int {
  region = @regions[x / 32]
  neighbors = region.neighbors.mix(@neighbor_guesses(x))
  if not @has_opposite() or region.opposite.mix_error >= region.neighbors.mix_error {
    return neighbors
  }

  weight = 65_536 / (256 + merit(region.neighbors.mix_error, region.opposite.mix_error))
  opposite = region.opposite.mix(@opposite_guesses(x, center))
  ((256 - weight) * neighbors + weight * opposite + 128) / 256
}

fn Guesses.scored(self, region: Int, view: [Int], guesses_at: fn(Int) -> [Int; 3]) -> Guesses {
  var next = Guesses { errors: @errors.map(error => 3 * error / 4), mix_error: 3 * @mix_error / 4 }

  for x in 32 * region..32 * region + 32 {
    (guesses, actual) = (guesses_at(x), view[min(x, view.size - 1)])
    for i in 0..3 { next.errors[i] += (guesses[i] - actual).abs() }
    next.mix_error += (@mix(guesses) - actual).abs()
  }

  next
}

fn Model.motion_miss(self, region: Int, speed: Int) -> Int {
  var miss = 0
  for x in 32 * region..32 * region + 32 { miss += (@moved(2, x, speed) - @at(1, x)).abs() }
  miss
}

pub fn Model.learn(edit self, view: [Int], center: Int) {
  if @views.is_empty() {
    @views.push(view.list())
    return
  }

  for r in 0..@regions.size {
    neighbors = @regions[r].neighbors.scored(r, view, x => @neighbor_guesses(x))
    opposite = if @has_opposite() {
      @regions[r].opposite.scored(r, view, x => @opposite_guesses(x, center))
    } else {
      Guesses { mix_error: neighbors.mix_error }
    }

    @regions[r] = Region { speed: @regions[r].speed, neighbors, opposite }
  }

  @views.push(view.list())
  for r in 0..@regions.size {
    own = @regions[r].speed
    (left, right) = (@regions[max(r - 1, 0)].speed, @regions[min(r + 1, @regions.size - 1)].speed)
    speeds = [own, max(own - 1, -128), min(own + 1, 128), left, right, 0]
    best = speeds.min_by(speed => @motion_miss(r, speed)) else panic("there are six")
    @regions[r].speed = best
  }
}

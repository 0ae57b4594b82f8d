// Bends a thread round the cases in its way, so that it never seems to cite one of them.

// `x` is in percent of the map's width, and `y` is in lanes.
pub data Spot { x: F64, y: F64 }

// An S-shaped curve, which sags by `bow` lanes or so in the middle.
pub data Curve { start: Spot, end: Spot, bow: F64 }

// These are tried in order, so a thread bends no more than it has to.
const bows: List<F64> = [0.0, 0.3, -0.3, 0.6, -0.6, 0.9, -0.9, 1.3, -1.3]

const samples = 40

// If no curve is clear of everything, this gives the one that brushes the least. It never
// leaves the map, which is `lanes` high.
pub fn route(start: Spot, end: Spot, obstacles: [Spot], lanes: Int) -> Curve {
  others = obstacles.filter(spot => spot != start and spot != end)
  curves = bows.map(bow => Curve { start, end, bow }).filter(curve => curve.stays_within(lanes))
  curves.min_by(curve => curve.brushes(others)) else panic("with no bow, it keeps between its ends")
}

// The curve as an SVG path.
pub fn Curve.path(self) -> Text {
  (first, second) = @bends()
  "M{@start.pair()} C{first.pair()} {second.pair()} {@end.pair()}"
}

fn Spot.pair(self) -> Text { "{@x.to_fixed(2)},{@y.to_fixed(2)}" }

fn Curve.bends(self) -> (Spot, Spot) {
  x = (@start.x + @end.x) / 2.0
  (Spot { x, y: @start.y + @bow }, Spot { x, y: @end.y + @bow })
}

fn Curve.stays_within(self, lanes: Int) -> Bool {
  for sample in 0..=samples {
    if not 0.0 < @at(F64(sample) / F64(samples)).y < F64(lanes) { return false }
  }

  true
}

fn Curve.brushes(self, obstacles: [Spot]) -> Int {
  var count = 0
  for sample in 0..=samples {
    spot = @at(F64(sample) / F64(samples))
    count += obstacles.sum(obstacle => intrusion(spot, obstacle))
  }

  count
}

// Crossing a case's name is untidy, but crossing its symbols would mislead.
fn intrusion(spot: Spot, obstacle: Spot) -> Int {
  below = spot.y - obstacle.y
  if (spot.x - obstacle.x).abs() > 3.0 { return 0 }
  if below.abs() < 0.33 { 4 } else if -0.6 < below < 0.0 { 1 } else { 0 }
}

fn Curve.at(self, t: F64) -> Spot {
  (first, second) = @bends()
  Spot {
    x: bezier(@start.x, first.x, second.x, @end.x, t),
    y: bezier(@start.y, first.y, second.y, @end.y, t),
  }
}

fn bezier(a: F64, b: F64, c: F64, d: F64, t: F64) -> F64 {
  rest = 1.0 - t
  rest * rest * (rest * a + 3.0 * t * b) + t * t * (3.0 * rest * c + t * d)
}

test "a thread runs straight unless a case is in its way" {
  (start, end) = (Spot { x: 10.0, y: 1.5 }, Spot { x: 50.0, y: 1.5 })
  expect route(start, end, [start, end], 7).bow == 0.0
  expect route(start, end, [Spot { x: 30.0, y: 1.5 }], 7).path()
    == "M10.00,1.50 C30.00,2.10 30.00,2.10 50.00,1.50"
}

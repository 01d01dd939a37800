// Generates a ruined tower from a seed.
//
// The way up zigzags. Each storey has obstacles to carry the ladder past, and then a place where
// the floor above has fallen in. The floor is slick there, except for one patch that suits one
// angle. On the roof is a turret, with the weathervane.
import random { Rng }
import ./footing { Bags, Footing, Rise }
import ./geometry { block_size, direction }
import ./route
import ./scene { Move, Scene }
import ./tower { Floor, Spot, Tower, body_height }

pub const left_wall = 16
pub const right_wall = 53
pub const ground_row = 4
const width = right_wall + 5
const storeys = 4
const max_rise = 8
const turret_width = 5

// The rows above the ground, with room for the turret and for her on top of it.
const height = ground_row + (storeys + 1) * max_rise + body_height

// `roof_row` is where she stands on the roof. `route` is one way to finish.
pub type Ruin {
  pub readonly seed: u64,
  pub readonly tower: Tower,
  pub readonly roof_row: Int,
  pub readonly route: List<Move>,
}
  claim route.finishes(@tower, @route)

// Draws plans until one can be finished.
pub fn generate(seed: u64) -> Ruin {
  var rng = random.new(seed)
  loop {
    (tower, roof_row) = draw_plan(edit rng)
    moves = route.quick_search(tower, Scene.new(tower)) else continue
    if not route.finishes(tower, moves) { panic("the search found a route that doesn't finish") }
    return Ruin { seed, tower, roof_row, route: moves }
  }
}

// She arrives on a storey at `entry`, and walks left (-1) or right (1) to the next climb.
data Storey { entry: Spot, toward: Int, rise: Rise }

fn Storey.far_wall(self) -> Int {
  if @toward > 0 { right_wall } else { left_wall }
}

fn Storey.near_wall(self) -> Int {
  if @toward > 0 { left_wall } else { right_wall }
}

// Fills the rectangle that has these two corners.
fn fill(edit tower: Tower, corner: Spot, opposite: Spot, block: Floor?) {
  for row in min(corner.row, opposite.row)..=max(corner.row, opposite.row) {
    for column in min(corner.column, opposite.column)..=max(corner.column, opposite.column) {
      tower.set(Spot { column, row }, block)
    }
  }
}

// Returns the tower and its roof's row.
fn draw_plan(edit rng: Rng) -> (Tower, Int) {
  var tower = Tower.new(width, height)
  fill(
    edit tower,
    Spot { column: 0, row: 0 },
    Spot { column: width - 1, row: ground_row - 1 },
    :stone,
  )
  tower.home = Spot { column: 6, row: ground_row }

  // What each climb costs in sandbags, at its best angle. They add up to no more than she has.
  var prices: [Bags; storeys + 1] = [1, 1, rng.between(0, 1), 0, 0]
  rng.shuffle(edit prices)

  var entry = Spot { column: left_wall, row: ground_row }, toward = 1
  for floor in 0..storeys {
    storey = Storey { entry, toward, rise: rng.between(6, max_rise) }
    entry = build_storey(edit tower, edit rng, storey, prices[floor])
    toward = -toward
  }

  build_roof(
    edit tower,
    edit rng,
    Storey { entry, toward, rise: rng.between(6, max_rise) },
    prices[storeys],
  )
  door = Spot { column: left_wall, row: ground_row }
  fill(edit tower, door, door.step(0, body_height), none)
  (tower, entry.row)
}

// Builds the walls and the ceiling over a floor that's already there, and returns the ledge above.
fn build_storey(edit tower: Tower, edit rng: Rng, storey: Storey, price: Bags) -> Spot {
  for column in [left_wall, right_wall] {
    base = Spot { column, row: storey.entry.row }
    fill(edit tower, base.step(0, -1), base.step(0, storey.rise - 1), :stone)

    // A window is too low for her, but the ladder's end fits through.
    sill = base.step(0, rng.between(2, 3))
    if rng.chance(0.6) { fill(edit tower, sill, sill.step(0, 1), none) }
  }

  column = storey.far_wall() - storey.toward * rng.between(9, 11)
  ledge = Spot { column, row: storey.entry.row + storey.rise }
  ceiling_end = Spot { column: storey.near_wall() + storey.toward, row: ledge.row - 1 }
  fill(edit tower, ledge.step(0, -1), ceiling_end, if rng.chance(0.5) { :boards } else { :stone })

  add_obstacles(edit tower, edit rng, storey, Obstacle.all, ledge.column - storey.toward)
  lay_apron(edit tower, edit rng, ledge, storey.toward, storey.rise, price)
  ledge
}

fn build_roof(edit tower: Tower, edit rng: Rng, roof: Storey, price: Bags) {
  stump = Spot { column: roof.near_wall(), row: roof.entry.row - 1 }
  fill(edit tower, stump, stump.step(0, rng.between(2, 4)), :stone)

  base = Spot { column: roof.far_wall(), row: roof.entry.row - 1 }
  ledge = base.step(-roof.toward * (turret_width - 1), roof.rise + 1)
  fill(edit tower, base, ledge.step(0, -1), :stone)
  tower.vane = ledge.step(roof.toward * (turret_width - 2), 0)

  add_obstacles(edit tower, edit rng, roof, [:gap, :heap], ledge.column - roof.toward * 9)
  lay_apron(edit tower, edit rng, ledge, -roof.toward, roof.rise, price)
}

type Obstacle = gap | doorway | heap | raised_doorway

// Puts obstacles in her way, for as long as they fit before `last_column`.
fn add_obstacles(
  edit tower: Tower,
  edit rng: Rng,
  storey: Storey,
  choices: [Obstacle],
  last_column: Int,
) {
  var kinds = copy choices
  rng.shuffle(edit kinds)

  // There's always a pit on the ground floor. A gap needs the most room, so it often goes first.
  if storey.entry.row == ground_row or rng.chance(0.4) { kinds.sort_by(kind => kind is not :gap) }

  var at = storey.entry.step(storey.toward * rng.between(4, 5), 0)
  for kind in kinds {
    span = match kind {
      :gap => rng.between(4, 7)
      :doorway => rng.between(1, 2)
      :heap => rng.between(3, 5)
      :raised_doorway => 1
    }

    var start = at, end = at.step(storey.toward * (span - 1), 0)
    while kind is :gap and fits(end, storey, last_column) and is_over_a_wall(tower, start, end) {
      (start, end) = (start.step(storey.toward, 0), end.step(storey.toward, 0))
    }

    if not fits(end, storey, last_column) { continue }
    build_obstacle(edit tower, kind, start, end, storey.rise)
    at = end.step(storey.toward * rng.between(4, 5), 0)
  }
}

fn fits(end: Spot, storey: Storey, last_column: Int) -> Bool {
  (last_column - end.column) * storey.toward >= 0
}

// A gap there would leave the wall below hanging from nothing.
fn is_over_a_wall(tower: Tower, first: Spot, last: Spot) -> Bool {
  (left, right) = (min(first.column, last.column), max(first.column, last.column))
  first.row > ground_row
    and any column in left - 1..=right + 1 { tower.is_solid(Spot { column, row: first.row - 2 }) }
}

fn build_obstacle(edit tower: Tower, kind: Obstacle, first: Spot, last: Spot, rise: Rise) {
  (left, right) = if first.column < last.column { (first, last) } else { (last, first) }
  match kind {
    :gap if left.row == ground_row => fill(edit tower, left.step(0, -3), right.step(0, -1), none)
    :gap => {
      fill(edit tower, left.step(0, -1), right.step(0, -1), none)
      for column in left.column - 1..=right.column + 1 {
        freeze_below(edit tower, Spot { column, row: left.row - 2 })
      }
    }
    :doorway => fill(edit tower, left.step(0, body_height), right.step(0, rise - 2), :stone)
    :heap => fill(edit tower, left, right, :rubble)
    :raised_doorway => {
      fill(edit tower, left, right.step(0, rise - 2), :stone)
      fill(edit tower, left.step(0, 1), right.step(0, body_height + 1), none)
    }
  }
}

// Rain falls through a gap and freezes, so the shortcut up through it costs sandbags.
fn freeze_below(edit tower: Tower, from: Spot) {
  var spot = from
  while tower.floor_under(spot) is none { spot = spot.step(0, -1) }
  tower.set(spot.step(0, -1), :ice)
}

// Covers the floor on the `outward` side of a ledge with ice and moss, and then leaves one patch
// where a climb takes just `price` sandbags.
fn lay_apron(edit tower: Tower, edit rng: Rng, ledge: Spot, outward: Int, rise: Rise, price: Bags) {
  below = ledge.step(0, -rise - 1)
  icy = rng.between(if price == 0 { 0 } else { 2 }, 4)
  for distance in 1..=rng.between(6, 8) {
    tower.set(below.step(outward * distance, 0), if distance <= icy { :ice } else { :moss })
  }

  (distance, floor) = rng.choice(patches(rise, price)) else panic("every price has a patch")
  tower.set(below.step(outward * distance, 0), floor)
}

// Lists the floors, with their distances from the ledge, where a climb takes just `price` sandbags.
fn patches(rise: Rise, price: Bags) -> List<(Int, Floor)> {
  var found = List<(Int, Floor)>()
  for slope in 4..=7 {
    step = direction(slope)
    top = (rise * block_size - 1) / step.y
    if top > 9 { continue }
    for floor in Floor.all {
      holds_with = [0, 1, 2, 3].map(bags => Footing { slope, rise, floor, bags }.holds(top))
      if holds_with.find(true) == price { found.push((rise * step.x / step.y + 1, floor)) }
    }
  }

  found
}

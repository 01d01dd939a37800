// Where the steeplejack and her things are, and what each of her moves does.
import ./geometry { Point, Spin, block_size, direction, level }
import ./handling { Lean, Rest, hands_at, spot_of }
import ./ladder { Blocked, Ladder, Offset, half_length }
import ./tower { Spot, Tower }

pub type Move =
  | walk_left
  | walk_right
  | swing_anticlockwise
  | swing_clockwise
  | slide_left
  | slide_right
  | slide_up
  | slide_down
  | set_down_or_pick_up

// Why a move can't be made. If the ladder would hit masonry, the failure is a `Blocked`.
pub table Refusal | message: Str {
  wall            | "There's no way through."
  edge            | "That's too far to drop."
  not_carrying    | "She isn't holding the ladder."
  at_the_end      | "She's holding it by the very end."
  slides_sideways | "It's level, so it only slides left and right."
  slides_upright  | "It's upright, so it only slides up and down."
  unsupported     | "To lie flat, it needs a clear floor under each end."
  no_ledge        | "There's no ledge in reach for it to lean on at this angle."
  out_of_reach    | "She can't lift the ladder from here."
  on_the_bridge   | "She's standing on it!"
}

pub type Stance =
  | carrying(Spot)
  | empty_handed(Spot, Lean?)  // The lean is none if the ladder is lying somewhere.

pub type Scene { pub readonly stance: Stance, pub readonly ladder: Ladder }

// She starts at home, with the ladder level on her shoulder.
pub fn Scene.new(tower: Tower) -> Scene {
  ladder = Ladder.new(tower, hands_at(tower.home), level) catch _ { panic("home is too cramped") }
  Scene { stance: :carrying(tower.home), ladder }
}

// Returns the block that her feet are in.
pub fn Scene.spot(self) -> Spot {
  match @stance {
    :carrying(spot) | :empty_handed(spot, _) => spot
  }
}

// Makes the move, or fails and changes nothing.
pub fn Scene.act(edit self, tower: Tower, move: Move) {
  match move {
    :walk_left => @walk(tower, -1)
    :walk_right => @walk(tower, 1)
    :swing_anticlockwise => @swing(tower, :anticlockwise)
    :swing_clockwise => @swing(tower, :clockwise)
    :slide_left => @slide(tower, Point { x: -1, y: 0 })
    :slide_right => @slide(tower, Point { x: 1, y: 0 })
    :slide_up => @slide(tower, Point { x: 0, y: 1 })
    :slide_down => @slide(tower, Point { x: 0, y: -1 })
    :set_down_or_pick_up => if @stance is :carrying(_) { @set_down(tower) } else { @pick_up(tower) }
  }
}

fn Scene.is_on_bridge(self, tower: Tower, spot: Spot) -> Bool {
  (left, right) = (spot_of(@ladder.foot()), spot_of(@ladder.top()))
  @stance is :empty_handed(_, none)
    and handling.is_bridge(tower, @ladder)
    and spot.row == left.row
    and left.column <= spot.column <= right.column
}

// She can step up or down by one block, so any walk can be walked back.
fn Scene.next_spot(self, tower: Tower, from: Spot, toward: Int) -> Spot {
  ahead = from.step(toward, 0)
  if not tower.has_room_at(ahead) {
    above = ahead.step(0, 1)
    if tower.has_room_at(from.step(0, 1)) and tower.can_stand_at(above) { return above }
    fail Refusal.wall
  }

  if tower.can_stand_at(ahead) or @is_on_bridge(tower, ahead) { return ahead }
  if tower.can_stand_at(ahead.step(0, -1)) { return ahead.step(0, -1) }
  fail Refusal.edge
}

fn Scene.walk(edit self, tower: Tower, toward: Int) {
  match @stance {
    :carrying(from) => {
      to = @next_spot(tower, from, toward)
      @ladder.shift(tower, hands_at(to).minus(hands_at(from)))
      @stance = :carrying(to)
    }
    :empty_handed(from, lean) => @stance = :empty_handed(@next_spot(tower, from, toward), lean)
  }
}

// Returns the rung that she's holding.
fn Scene.grip(self) -> Offset {
  :carrying(spot) = @stance else fail Refusal.not_carrying
  along = hands_at(spot).minus(@ladder.middle).dot(direction(@ladder.heading))
  along / (block_size * block_size)
}

fn Scene.swing(edit self, tower: Tower, spin: Spin) {
  grip = @grip()
  @ladder.swing(tower, grip, spin)
}

// Feeds the ladder one rung through her hands, whichever way takes it more toward `way`.
fn Scene.slide(edit self, tower: Tower, way: Point) {
  grip = @grip()
  step = direction(@ladder.heading)
  rungs = step.dot(way).sign()
  if rungs == 0 {
    fail if step.y == 0 { Refusal.slides_sideways } else { Refusal.slides_upright }
  }

  if (grip - rungs).abs() > half_length { fail Refusal.at_the_end }
  @ladder.shift(tower, step.times(rungs))
}

// Returns where the ladder would rest if she set it down now.
pub fn Scene.preview(self, tower: Tower) -> Rest? {
  if @stance is :carrying(_) { handling.set_down(tower, @ladder) } else { none }
}

fn Scene.set_down(edit self, tower: Tower) {
  rest = @preview(tower)
    else fail if @ladder.tilt() == level { Refusal.unsupported } else { Refusal.no_ledge }
  self = Scene { ..self, stance: :empty_handed(@spot(), rest.lean), ladder: rest.ladder }
}

fn Scene.pick_up(edit self, tower: Tower) {
  spot = @spot()
  if not tower.can_stand_at(spot) { fail Refusal.on_the_bridge }
  ladder = handling.pick_up(tower, @ladder, spot) else fail Refusal.out_of_reach
  self = Scene { ..self, stance: :carrying(spot), ladder }
}

// Where the steeplejack and her things are, and what each of her moves does.
import ./footing { Bags, Footing, Rung, bag_count }
import ./geometry { Point, Spin, block_size, direction, level, notches_between }
import ./handling {
  Lean, Rest, bridges, hands_at, has_room_on, is_clear_fall, is_held_at, is_held_by, is_leveled,
  spot_of,
}
import ./ladder { Blocked, Ladder, Offset, half_length, is_clear, is_clear_move, place_of, upward }
import ./tower { Spot, Tower }

pub type Move =
  | walk_left
  | walk_right
  | swing_anticlockwise
  | swing_clockwise
  | slide_left
  | slide_right
  | slide_up
  | slide_down
  | set_down_or_pick_up
  | climb_up
  | climb_down
  | drop_bag
  | gather_bag
  | level_ladder

// Why a move can't be made. If the ladder would hit masonry, the failure is a `Blocked`.
pub table Refusal | message: Str {
  wall            | "There's no way through."
  edge            | "That's too far to drop."
  not_carrying    | "She isn't holding the ladder."
  at_the_end      | "She's holding it by the very end."
  slides_sideways | "It's level, so it only slides left and right."
  slides_upright  | "It's upright, so it only slides up and down."
  level_already   | "It's level already."
  unsupported     | "To lie flat, it needs a clear floor under each end."
  no_ledge        | "There's no ledge in reach for it to lean on at this angle."
  out_of_reach    | "She can't lift the ladder from here."
  on_the_bridge   | "She's standing on it!"
  on_the_ladder   | "She has to climb off the ladder first."
  not_leaning     | "The ladder isn't leaning on anything."
  not_at_foot     | "She isn't at the ladder's foot."
  not_at_top      | "She isn't at the ladder's top."
  no_bags_left    | "She has no sandbags left."
  no_bag_here     | "There's no sandbag beside her."
}

pub type Stance =
  | carrying(Spot)
  | empty_handed(Spot, Lean?)  // The lean is none if the ladder is lying somewhere.
  | climbing(Rung, Lean)

pub type Scene {
  pub readonly stance: Stance,
  pub readonly ladder: Ladder,
  // Where each sandbag lies, or none if she's carrying it.
  pub readonly bags: [Spot?; bag_count] = [none; bag_count],
  pub readonly has_reached_vane: Bool = false,
}
  // She's never on a rung above the number that's shown.
  claim if @stance is :climbing(rung, lean) { 1 <= rung <= @highest_rung(lean) }

// She fell from `from`, and the ladder went through these poses.
pub data Slip { from: Spot, poses: List<Ladder> }

// Says that the scene is one that could be found in this tower. Every move keeps it so.
pub spec fn Scene.is_sound(self, tower: Tower) -> Bool {
  is_clear(tower, @ladder)
    and is_supported(tower, @stance, @ladder)
    and (every bag in @bags {
      if bag is some(place) { tower.bears_her(place) }
    })
    and if @lean() is some(lean) { lean.describes(tower, @ladder) }
}

// Says that she isn't in stone or on thin air, and that a ladder she carries is in her hands.
pub spec fn is_supported(tower: Tower, stance: Stance, ladder: Ladder) -> Bool {
  match stance {
    :carrying(spot) => tower.bears_her(spot) and is_held_at(ladder, spot)
    :empty_handed(spot, some(_)) => tower.bears_her(spot)
    :empty_handed(spot, none) => can_walk_to(tower, ladder, spot)
    :climbing(rung, lean) => 1 <= rung <= lean.top and has_room_on(tower, ladder, rung)
  }
}

pub spec fn can_walk_to(tower: Tower, ladder: Ladder, spot: Spot) -> Bool {
  tower.bears_her(spot) or (tower.fits_her(spot.column, spot.row) and bridges(tower, ladder, spot))
}

// She starts at home, with the ladder level on her shoulder.
pub fn Scene.new(tower: Tower) -> Scene {
  require tower.can_stand_at(tower.home)
  claim result.is_sound(tower)
  claim result.stance is :carrying(spot) and spot == tower.home and not result.has_reached_vane
  claim result.bags.size == 3 and every bag in result.bags { bag is none }

  ladder = Ladder.new(tower, hands_at(tower.home), level) catch _ { panic("home is too cramped") }
  Scene { stance: :carrying(tower.home), ladder }
}

// Returns the block that her feet are in.
pub fn Scene.spot(self) -> Spot {
  match @stance {
    :carrying(spot) | :empty_handed(spot, _) => spot
    :climbing(rung, _) => spot_of(handling.rung_point(@ladder, rung))
  }
}

pub fn Scene.lean(self) -> Lean? {
  match @stance {
    :carrying(_) => none
    :empty_handed(_, lean) => lean
    :climbing(_, lean) => lean
  }
}

// Returns her and the ladder as they are, with every sandbag in hand and the weathervane unvisited.
pub fn Scene.bare(self) -> Scene {
  require @stance is not :climbing(_, _)

  Scene { stance: @stance, ladder: @ladder }
}

pub fn Scene.bags_in_hand(self) -> Bags { @bags.count(bag => bag is none) }
pub fn Scene.bags_at(self, spot: Spot) -> Bags { @bags.count(bag => bag == spot) }

// The lean's angle, height and floor, with the sandbags that lie in the same block as its foot.
pub spec fn Scene.footing_of(self, lean: Lean) -> Footing {
  bags = @bags.count(bag => bag is some(place) and place == lean.foot)
  Footing { slope: lean.slope, rise: lean.rise, floor: lean.floor, bags }
}

// The number that's shown before a climb.
pub fn Scene.highest_rung(self, lean: Lean) -> Rung {
  claim footing.is_highest_rung(@footing_of(lean), lean.top, result)

  lean.footing(@bags_at(lean.foot)).highest_rung(lean.top)
}

pub fn Scene.is_finished(self, tower: Tower) -> Bool {
  claim result == (@has_reached_vane and @stance is :carrying(spot) and spot == tower.home)

  @has_reached_vane and @stance == :carrying(tower.home)
}

// She can reach what's in her own block or the next.
pub fn is_beside(spot: Spot, other: Spot) -> Bool {
  spot.row == other.row and (spot.column - other.column).abs() <= 1
}

// The rung that a move would put her weight on.
pub spec fn rung_tried(stance: Stance, move: Move) -> Int? {
  match (stance, move) {
    (:empty_handed(spot, some(lean)), :climb_up) if is_next_to(spot, lean.foot) => 1
    (:empty_handed(spot, some(lean)), :climb_down) if is_next_to(spot, lean.ledge) => lean.top
    (:climbing(rung, lean), :climb_up) if rung < lean.top => rung + 1
    (:climbing(rung, _), :climb_down) if rung > 1 => rung - 1
    else => none
  }
}

pub spec fn is_next_to(spot: Spot, other: Spot) -> Bool {
  spot.row == other.row and -1 <= spot.column - other.column <= 1
}

// Says that one sandbag went from one place to the other, and the rest stayed. None is her hands.
pub spec fn is_one_bag_moved(before: Scene, after: Scene, from: Spot?, to: Spot?) -> Bool {
  any moved in 0..bag_count {
    before.bags[moved] == from
      and after.bags[moved] == to
      and every other in 0..bag_count { other == moved or after.bags[other] == before.bags[other] }
  }
}

// Returns where a sandbag would land if she dropped one, or none if she can't drop one from here.
pub spec fn drop_target(stance: Stance) -> Spot? {
  :empty_handed(spot, some(lean)) = stance else return none
  if is_next_to(spot, lean.foot) or is_next_to(spot, lean.ledge) { lean.foot } else { none }
}

// Says that she's off the ladder, and in this block or the next.
pub spec fn can_reach(stance: Stance, place: Spot) -> Bool {
  stance is :carrying(spot) | :empty_handed(spot, _) and is_next_to(spot, place)
}

// Says that a move with no slip took her as far as it should, and no further.
pub spec fn is_one_step(before: Stance, move: Move, after: Stance) -> Bool {
  match (before, after) {
    (_, :climbing(rung, _)) => rung_tried(before, move) == rung
    (:climbing(rung, lean), :empty_handed(to, same)) => same == lean
      and ((move is :climb_up and rung == lean.top and to == lean.ledge)
        or (move is :climb_down and rung == 1 and to == lean.foot))
    (:climbing(_, _), :carrying(_)) => false
    (:carrying(from), :carrying(to)) => is_walked(from, move, to)
    (:empty_handed(from, lean), :empty_handed(to, same)) =>
      same == lean and is_walked(from, move, to)
    (:carrying(from), :empty_handed(to, _)) | (:empty_handed(from, _), :carrying(to)) =>
      move is :set_down_or_pick_up and to == from
  }
}

pub spec fn is_walked(from: Spot, move: Move, to: Spot) -> Bool {
  match move {
    :walk_left => to.column == from.column - 1 and -1 <= to.row - from.row <= 1
    :walk_right => to.column == from.column + 1 and -1 <= to.row - from.row <= 1
    else => to == from
  }
}

// Says that she fell straight down from this rung, through nothing but air.
pub spec fn is_straight_fall(tower: Tower, ladder: Ladder, rung: Int, landing: Spot) -> Bool {
  place = place_of(ladder, rung)
  from_row = place.y.floor_div(block_size)
  landing.column == place.x.floor_div(block_size)
    and landing.row <= from_row
    and every row in landing.row..from_row { tower.block_at(landing.column, row) is none }
}

// Makes the move, and returns the slip if there was one.
pub fn Scene.act(edit self, tower: Tower, move: Move) -> Slip? {
  claim if fails { self == old self }

  claim if (old self).is_sound(tower) { @is_sound(tower) }

  // The ladder never passes through this tower's masonry, on its way to where it ends up.
  claim if succeeds {
    match result {
      some(slip) => is_clear_fall(tower, old @ladder, slip.poses, @ladder)
      none if move is :level_ladder => any grip: Offset {
        is_leveled(tower, old @ladder, @ladder, grip)
      }
      none => @ladder == old @ladder or is_clear_move(tower, old @ladder, @ladder)
    }
  }

  // F turns it about the rung that's in her hands. Only masonry stops it, if there's anything to
  // do.
  claim if move is :level_ladder {
    match old @stance {
      :carrying(_) if upward(old @ladder).y == 0 => fails Refusal.level_already
      :carrying(spot) => fails Blocked
        or (succeeds and @stance == old @stance and every grip: Offset {
          if is_held_by(old @ladder, grip, spot) {
            is_held_by(@ladder, grip, spot) and is_leveled(tower, old @ladder, @ladder, grip)
          }
        })
      else => fails Refusal.not_carrying
    }
  }

  claim if succeeds and move is :level_ladder {
    notches_between((old @ladder).heading, @ladder.heading) == (old @ladder).way_to_level().1
  }

  // She gets about only a step or a rung at a time, or by falling.
  claim if succeeds and result is none { is_one_step(old @stance, move, @stance) }
  claim if succeeds and result is not none {
    rung_tried(old @stance, move) is some(rung)
      and @stance is :empty_handed(landing, lean)
      and (lean is none) == (@ladder != old @ladder)
      and is_straight_fall(tower, old @ladder, rung, landing)
  }

  // The ladder stays where she left it, unless it slips or she's near enough to pick it up.
  claim if succeeds and result is none {
    if move is :set_down_or_pick_up {
      handling.is_handed_over(tower, old @ladder, @ladder)
    } else {
      old @stance is :carrying(_) or @ladder == old @ladder
    }
  }

  // A ladder that hasn't moved leans just as it did, unless she has lifted it or set it down.
  claim if @ladder == old @ladder and move is not :set_down_or_pick_up {
    @lean() == (old self).lean()
  }

  // A move can't make a new ladder somewhere else, so it has to shift or swing the one there is.
  claim Ladder.new never called

  // The number is right: she slips on any rung above it, and stays on any other.
  claim if rung_tried(old @stance, move) is some(rung) and (old self).lean() is some(lean) {
    succeeds
      and (result is not none) == (rung > (old self).highest_rung(lean))
      and (result is not none or (@stance is :climbing(now, same) and now == rung and same == lean))
  }

  // Setting it down gives just what was previewed, so the number is the same too.
  claim if move is :set_down_or_pick_up and (old self).preview(tower) returns some(rest) {
    succeeds and @ladder == rest.ladder and @lean() == rest.lean and @bags == old @bags
  }

  // Nothing else makes her slip, and the number can't change while she's on the ladder.
  claim if succeeds and result is not none { rung_tried(old @stance, move) is not none }
  claim if @stance is :climbing(_, _) { @bags == old @bags and @ladder == old @ladder }

  // A sandbag moves only when she drops it or gathers it, and she can do that just when it's in
  // reach.
  claim if move is not :drop_bag | :gather_bag { @bags == old @bags }
  claim if move is :drop_bag {
    succeeds == (drop_target(old @stance) is not none and (old @bags).has(none))
      and if succeeds {
        is_one_bag_moved(old self, self, none, drop_target(old @stance))
      }
  }

  claim if move is :gather_bag {
    succeeds == (any bag in old @bags { bag is some(place) and can_reach(old @stance, place) })
      and if succeeds {
        any bag in old @bags {
          bag is some(place)
            and can_reach(old @stance, place)
            and is_one_bag_moved(old self, self, bag, none)
        }
      }
  }

  // The weathervane counts only once she has stood beside it, and then for good.
  claim if old @has_reached_vane { @has_reached_vane }
  claim if @has_reached_vane and not old @has_reached_vane { can_reach(@stance, tower.vane) }
  claim if succeeds and result is none and can_reach(@stance, tower.vane) { @has_reached_vane }

  match move {
    :walk_left => @walk(tower, -1)
    :walk_right => @walk(tower, 1)
    :swing_anticlockwise => @swing(tower, :anticlockwise)
    :swing_clockwise => @swing(tower, :clockwise)
    :level_ladder => @level_ladder(tower)
    :slide_left => @slide(tower, Point { x: -1, y: 0 })
    :slide_right => @slide(tower, Point { x: 1, y: 0 })
    :slide_up => @slide(tower, Point { x: 0, y: 1 })
    :slide_down => @slide(tower, Point { x: 0, y: -1 })
    :set_down_or_pick_up => if @stance is :carrying(_) { @set_down(tower) } else { @pick_up(tower) }
    :climb_up | :climb_down => if @climb(tower, move is :climb_up) is some(slip) { return slip }
    :drop_bag => @drop_bag()
    :gather_bag => @gather_bag()
  }

  if @stance is not :climbing(_, _) and is_beside(@spot(), tower.vane) { @has_reached_vane = true }
  none
}

fn Scene.is_on_bridge(self, tower: Tower, spot: Spot) -> Bool {
  claim if result {
    @stance is :empty_handed(_, none)
      and (tower.block_at(spot.column, spot.row - 1) is not none or bridges(tower, @ladder, spot))
  }

  (left, right) = (spot_of(@ladder.foot()), spot_of(@ladder.top()))
  @stance is :empty_handed(_, none)
    and handling.is_bridge(tower, @ladder)
    and spot.row == left.row
    and left.column <= spot.column <= right.column
}

// She can step up or down by one block, so any walk can be walked back.
fn Scene.next_spot(self, tower: Tower, from: Spot, toward: Int) -> Spot {
  claim if succeeds {
    result.column == from.column + toward and -1 <= result.row - from.row <= 1
  }

  claim if succeeds {
    tower.bears_her(result)
      or (@stance is :empty_handed(_, none) and can_walk_to(tower, @ladder, result))
  }

  ahead = from.step(toward, 0)
  if not tower.has_room_at(ahead) {
    above = ahead.step(0, 1)
    if tower.has_room_at(from.step(0, 1)) and tower.can_stand_at(above) { return above }
    fail Refusal.wall
  }

  if tower.can_stand_at(ahead) or @is_on_bridge(tower, ahead) { return ahead }
  if tower.can_stand_at(ahead.step(0, -1)) { return ahead.step(0, -1) }
  fail Refusal.edge
}

fn Scene.walk(edit self, tower: Tower, toward: Int) {
  claim if (old self).is_sound(tower) { @is_sound(tower) }

  match @stance {
    :carrying(from) => {
      to = @next_spot(tower, from, toward)
      @ladder.shift(tower, hands_at(to).minus(hands_at(from)))
      @stance = :carrying(to)
    }
    :empty_handed(from, lean) => @stance = :empty_handed(@next_spot(tower, from, toward), lean)
    :climbing(_, _) => fail Refusal.on_the_ladder
  }
}

// Returns the rung that she's holding.
fn Scene.grip(self) -> Offset {
  claim succeeds == (@stance is :carrying(_))
  claim if succeeds and @stance is :carrying(spot) and is_held_at(@ladder, spot) {
    is_held_by(@ladder, result, spot)
  }

  :carrying(spot) = @stance else fail Refusal.not_carrying
  along = hands_at(spot).minus(@ladder.middle).dot(direction(@ladder.heading))
  along / (block_size * block_size)
}

fn Scene.swing(edit self, tower: Tower, spin: Spin) {
  claim if (old self).is_sound(tower) { @is_sound(tower) }

  grip = @grip()
  @ladder.swing(tower, grip, spin)
  prove if @stance is :carrying(spot) and is_held_at(old @ladder, spot) {
    is_held_by(@ladder, grip, spot)
  }
}

// Swings it all the way to level, or not at all.
fn Scene.level_ladder(edit self, tower: Tower) {
  claim if (old self).is_sound(tower) { @is_sound(tower) }

  grip = @grip()
  if @ladder.tilt() == level { fail Refusal.level_already }
  @ladder = handling.swung_level(tower, @ladder, grip)
  prove if @stance is :carrying(spot) and is_held_at(old @ladder, spot) {
    is_held_by(@ladder, grip, spot)
  }
}

// Feeds the ladder one rung through her hands, whichever way takes it more toward `way`.
fn Scene.slide(edit self, tower: Tower, way: Point) {
  claim if (old self).is_sound(tower) { @is_sound(tower) }

  grip = @grip()
  step = direction(@ladder.heading)
  rungs = step.dot(way).sign()
  if rungs == 0 {
    fail if step.y == 0 { Refusal.slides_sideways } else { Refusal.slides_upright }
  }

  if (grip - rungs).abs() > half_length { fail Refusal.at_the_end }
  @ladder.shift(tower, step.times(rungs))
  prove if @stance is :carrying(spot) and is_held_at(old @ladder, spot) {
    is_held_by(@ladder, grip - rungs, spot)
  }
}

// Returns where the ladder would rest if she set it down now.
pub fn Scene.preview(self, tower: Tower) -> Rest? {
  claim if result is some(rest) { @stance is :carrying(_) and rest.is_sound(tower, @ladder) }

  if @stance is :carrying(_) { handling.set_down(tower, @ladder) } else { none }
}

fn Scene.set_down(edit self, tower: Tower) {
  claim if (old self).is_sound(tower) { @is_sound(tower) }

  rest = @preview(tower)
    else fail if @ladder.tilt() == level { Refusal.unsupported } else { Refusal.no_ledge }
  self = Scene { ..self, stance: :empty_handed(@spot(), rest.lean), ladder: rest.ladder }
}

fn Scene.pick_up(edit self, tower: Tower) {
  claim if (old self).is_sound(tower) { @is_sound(tower) }

  :empty_handed(spot, _) = @stance else fail Refusal.on_the_ladder
  if not tower.can_stand_at(spot) { fail Refusal.on_the_bridge }
  ladder = handling.pick_up(tower, @ladder, spot) else fail Refusal.out_of_reach
  self = Scene { ..self, stance: :carrying(spot), ladder }
}

fn Scene.climb(edit self, tower: Tower, is_up: Bool) -> Slip? {
  claim if (old self).is_sound(tower) { @is_sound(tower) }

  match @stance {
    :empty_handed(spot, some(lean)) if is_up => {
      if not is_beside(spot, lean.foot) { fail Refusal.not_at_foot }
      @step_on(tower, lean, 1)
    }
    :empty_handed(spot, some(lean)) => {
      if not is_beside(spot, lean.ledge) { fail Refusal.not_at_top }
      @step_on(tower, lean, lean.top)
    }
    :climbing(rung, lean) if is_up and rung < lean.top => @step_on(tower, lean, rung + 1)
    :climbing(rung, lean) if not is_up and rung > 1 => @step_on(tower, lean, rung - 1)
    :climbing(_, lean) => {
      @stance = :empty_handed(if is_up { lean.ledge } else { lean.foot }, lean)
      none
    }
    else => fail Refusal.not_leaning
  }
}

// The forces decide whether she slips, and not the number that was shown.
fn Scene.step_on(edit self, tower: Tower, lean: Lean, rung: Rung) -> Slip? {
  require 1 <= rung <= lean.top
  claim if (old self).is_sound(tower) and (old self).lean() == lean { @is_sound(tower) }

  if lean.footing(@bags_at(lean.foot)).holds(rung) {
    @stance = :climbing(rung, lean)
    return none
  }

  from = spot_of(handling.rung_point(@ladder, rung))
  var landing = from
  while tower.floor_under(landing) is none {
    invariant if has_room_on(tower, @ladder, rung) { tower.fits_her(landing.column, landing.row) }

    invariant is_straight_fall(tower, @ladder, rung, landing)

    landing = landing.step(0, -1)
  }

  poses = handling.skid(tower, @ladder)
  ended = poses[poses.size - 1]

  // With a wall or a drop right behind its foot, it has nowhere to skid to.
  @stance = :empty_handed(landing, if ended == @ladder { lean } else { none })
  @ladder = ended
  Slip { from, poses }
}

// Puts a sandbag on the ladder's foot. From the ledge she can drop one there, but not get it back.
fn Scene.drop_bag(edit self) {
  if @stance is :climbing(_, _) { fail Refusal.on_the_ladder }
  :empty_handed(spot, some(lean)) = @stance else fail Refusal.not_leaning
  if not is_beside(spot, lean.foot) and not is_beside(spot, lean.ledge) { fail Refusal.not_at_foot }
  bag = @bags.find_where(place => place is none) else fail Refusal.no_bags_left
  @bags[bag] = lean.foot
}

fn Scene.gather_bag(edit self) {
  if @stance is :climbing(_, _) { fail Refusal.on_the_ladder }
  spot = @spot()
  underfoot = @bags.find_where(place => place == spot)
  beside = @bags.find_where(place => place is some(other) and is_beside(spot, other))
  bag = (underfoot else beside) else fail Refusal.no_bag_here
  @bags[bag] = none
}

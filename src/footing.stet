// Whether a leaning ladder holds.
//
// The ledge's corner is smooth, so it pushes square to the ladder. Only friction under the foot
// resists that push. The push grows as she climbs, and sandbags add weight to the foot.
import ./geometry { block_size, direction }
import ./tower { Floor }

// Weights are in kilograms.
const climber_weight = 60
const ladder_weight = 12
const bag_weight = 20

pub const bag_count = 3
pub type Bags = Int where 0 <= it <= bag_count

// Rungs are counted from the foot, and rung 0 is the floor.
pub type Rung = Int where 0 <= it <= 9

// An angle between level and upright, in notches.
pub type Slope = Int where 1 <= it <= 7

// The height of the ledge above the foot, in blocks.
pub type Rise = Int where 2 <= it <= 9

pub data Footing { slope: Slope, rise: Rise, floor: Floor, bags: Bags }

// The forces on the ladder, in kilograms times `scale`.
pub spec data Forces { from_ledge: Int, friction: Int, support: Int, scale: Int }

// The three equations of statics, with her on `rung`. The step's x and y are the cosine and the
// sine of the angle, times `block_size`.
pub spec fn is_balanced(forces: Forces, footing: Footing, rung: Int) -> Bool {
  step = direction(footing.slope)
  weight = climber_weight + ladder_weight + bag_weight * footing.bags
  forces.scale > 0
    // Sideways.
    and forces.friction * block_size == forces.from_ledge * step.y
    // Up and down.
    and forces.support * block_size + forces.from_ledge * step.x
      == weight * forces.scale * block_size
    // Turning about the foot. The ledge is rise / sine along the ladder, and its middle is at 5.
    and forces.from_ledge * footing.rise * block_size * block_size
      == (ladder_weight * 5 + climber_weight * rung) * forces.scale * step.x * step.y
}

pub spec fn is_within_grip(forces: Forces, floor: Floor) -> Bool {
  100 * forces.friction <= floor.grip * forces.support
}

// Says that `answer` is whether the floor grips, with her on `rung`.
pub spec fn is_gripped_if(footing: Footing, rung: Int, answer: Bool) -> Bool {
  opaque
  every forces: Forces {
    if is_balanced(forces, footing, rung) { answer == is_within_grip(forces, footing.floor) }
  }
}

// Returns whether the foot stays put with her on `rung`.
pub fn Footing.holds(self, rung: Rung) -> Bool {
  claim is_gripped_if(self, rung, result)

  step = direction(@slope)
  moment = ladder_weight * 5 + climber_weight * rung
  weight = climber_weight + ladder_weight + bag_weight * @bags

  // These are both multiplied by the rise and the cube of `block_size`, to keep them whole.
  friction = moment * step.x * step.y * step.y
  support =
    weight * @rise * block_size * block_size * block_size - moment * step.x * step.x * step.y
  prove every forces: Forces {
    if is_balanced(forces, self, rung) {
      (100 * friction <= @floor.grip * support) == is_within_grip(forces, @floor)
    }
  } by {
    same_ratio(forces, @rise * block_size * block_size * block_size, friction, support, @floor.grip)
  }

  100 * friction <= @floor.grip * support
}

// The claim above isn't empty: there are always forces that balance.
pub proof fn some_forces_balance(footing: Footing, rung: Rung) {
  claim any forces: Forces { is_balanced(forces, footing, rung) }

  spec step = direction(footing.slope)
  spec moment = ladder_weight * 5 + climber_weight * rung
  spec scale = footing.rise * block_size * block_size * block_size
  spec push = moment * step.x * step.y
  spec weight = climber_weight + ladder_weight + bag_weight * footing.bags
  spec forces = Forces {
    from_ledge: push * block_size,
    friction: push * step.y,
    support: weight * scale - push * step.x,
    scale,
  }

  prove is_balanced(forces, footing, rung)
}

// Says that of the rungs up to `top`, the floor grips with her on just those up to `number`.
pub spec fn is_highest_rung(footing: Footing, top: Int, number: Int) -> Bool {
  opaque
  0 <= number <= top and every rung in 1..=top { is_gripped_if(footing, rung, rung <= number) }
}

// Returns the highest rung up to `top` that holds, or 0 if none does.
pub fn Footing.highest_rung(self, top: Rung) -> Rung {
  claim result <= top
  claim is_highest_rung(self, top, result)

  // Coming down, she meets the rungs above it first, so those all have to slip.
  claim every rung: Rung {
    if 1 <= rung <= top { @holds(rung) == (rung <= result) }
  }

  var highest: Rung = 0
  while highest < top and @holds(highest + 1) { highest += 1 }
  prove every rung in 1..=top { is_gripped_if(self, rung, rung <= highest) } by {
    prove @holds(rung) == (rung <= highest)
  }

  highest
}

// A sandbag, a better floor or a lower rung never makes a ladder slip.
pub proof fn care_never_hurts(footing: Footing, rung: Rung, bags: Bags, floor: Floor, lower: Rung) {
  require footing.holds(rung), bags >= footing.bags, floor.grip >= footing.floor.grip, lower <= rung
  claim Footing { ..footing, bags, floor }.holds(lower)
}

proof fn same_ratio(forces: Forces, scale: Int, friction: Int, support: Int, grip: Int) {
  require scale > 0, forces.scale > 0
  require forces.friction * scale == friction * forces.scale
  require forces.support * scale == support * forces.scale
  claim (100 * friction <= grip * support) == (100 * forces.friction <= grip * forces.support)

  multiply_both_sides(forces.support * scale, support * forces.scale, grip)
}

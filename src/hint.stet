// Finds the route for a hint.
//
// The quick search goes first, but it can miss a route when sandbags are lying about. The search by
// zones, which is here, misses none that has no slip, and no tower depends on it. A sandbag is
// never less use in her hands than on a floor, so it has her gather all those in each zone, and
// only has to choose the ways between zones.
import ./footing { bag_count }
import ./route { RouteMove }
import ./scene { Move, Scene, is_beside }
import ./survey { Link, Survey, Trail }
import ./tower { Spot, Tower }

// Returns moves that finish the game from `start` without a slip, if there are any.
pub fn way_home(tower: Tower, start: Scene) -> List<Move>? {
  claim if result is some(moves) { not moves.has(:level_ladder) }

  route.quick_search(tower, start) else search_by_zones(tower, start)
}

// She's in this zone, and has gathered its sandbags and visited any weathervane that's there.
// `lying` has the other sandbags.
data Stage { zone: Size, lying: List<Spot>, has_reached_vane: Bool }

fn Stage.at(
  tower: Tower,
  survey: Survey,
  place: Size,
  lying: [Spot],
  has_reached_vane: Bool,
) -> Stage {
  zone = survey.zone_of(place)
  here = survey.zones[zone]
  Stage {
    zone,
    lying: lying.filter(bag => not here.reaches(bag)).sorted_by(bag => (bag.row, bag.column)),
    has_reached_vane: has_reached_vane or here.reaches(tower.vane),
  }
}

// Returns the next stage, unless she has too few sandbags to leave by this exit.
fn Stage.after(self, tower: Tower, survey: Survey, exit: Link) -> Stage? {
  var lying = copy @lying
  if survey.places[exit.from].lean() is some(lean) {
    while lying.count(bag => bag == lean.foot) < exit.bags { lying.push(lean.foot) }
  }

  if lying.size > bag_count { return none }
  Stage.at(tower, survey, exit.to, lying, @has_reached_vane)
}

// Returns the fewest exits that take her to the weathervane's zone, and then to her home's.
fn choose_exits(tower: Tower, survey: Survey, start: Scene) -> List<Link>? {
  first = Stage.at(tower, survey, 0, start.bags.filter_map(bag => bag), start.has_reached_vane)
  var stages = Set.of([first]), exits_to: List<List<Link>> = [[]]
  var at: Size = 0
  while at < stages.size {
    stage = copy stages.key_at(at)
    zone = survey.zones[stage.zone]
    if stage.has_reached_vane and zone.has_home { return exits_to[at] }
    for exit in zone.exits {
      next = stage.after(tower, survey, exit) else continue
      if stages.add(next) { exits_to.push(exits_to[at] + [exit]) }
    }

    at += 1
  }

  none
}

// Finds her way about a survey, and adds the moves to the trail. `place` is where she has got to.
type Navigator { tower: read Tower, survey: read Survey, trail: Trail, place: Size = 0 }

fn Navigator.make(edit self, move: RouteMove) {
  if not @trail.go(@tower, move) { panic("the survey has a move that can't be made") }
}

fn Navigator.follow(edit self, link: Link) {
  @make(link.move)
  @place = link.to
}

// Returns false, and stays put, if no place in her zone passes `is_goal`.
fn Navigator.go_to(edit self, is_goal: fn(Scene) -> Bool) -> ignorable Bool {
  way = @survey.way(@place, is_goal) else return false
  for link in way { @follow(link) }
  true
}

// Returns false if none of these is in reach from her zone.
fn Navigator.go_beside(edit self, spots: [Spot]) -> ignorable Bool {
  @go_to(place => spots.any(spot => is_beside(place.spot(), spot)))
}

fn Navigator.visit_vane(edit self) {
  if not @trail.scene.has_reached_vane { @go_beside([@tower.vane]) }
}

fn Navigator.gather_bags(edit self) {
  while @go_beside(@trail.scene.bags.filter_map(bag => bag)) { @make(:gather_bag) }
}

fn search_by_zones(tower: Tower, start: Scene) -> List<Move>? {
  claim if result is some(moves) { not moves.has(:level_ladder) }

  // The rungs below her always hold.
  var trail = Trail.new(start)
  if start.stance is :climbing(_, _) { _ = trail.go(tower, :climb_down) }

  survey = Survey.new(tower, trail.scene)
  exits = try choose_exits(tower, survey, trail.scene)
  var navigator = Navigator { tower, survey, trail }
  for exit in exits {
    navigator.visit_vane()
    navigator.gather_bags()
    navigator.go_to(place => place == survey.places[exit.from])
    navigator.follow(exit)
  }

  navigator.visit_vane()
  navigator.go_to(place => place.stance == :carrying(tower.home))
  if not navigator.trail.scene.is_finished(tower) {
    panic("the search found a route that doesn't finish")
  }

  navigator.trail.moves
}

// Every place that she and the ladder can get to without a slip, if she has the sandbags.
//
// Sandbags only matter to a climb. So the places fall into a few zones, in each of which she can
// get from any place to any other without one.
import graph { Graph }
import ./footing { Bags, bag_count }
import ./route { RouteMove, route_moves }
import ./scene { Scene }
import ./tower { Spot, Tower }

// A scene, and the moves that led to it.
pub type Trail { pub readonly scene: Scene, pub readonly moves: List<RouteMove> = [] }

pub fn Trail.new(scene: Scene) -> Trail { Trail { scene } }

// Returns false if the move is refused, or she'd slip.
fn Trail.step(edit self, tower: Tower, move: RouteMove) -> Bool {
  @scene = route.after(tower, @scene, move) else return false
  @moves.push(move)
  true
}

// Makes the move, and repeats it until she's off the ladder. Before a climb, she puts down just the
// sandbags that it needs. Returns false if any of that can't be done.
pub fn Trail.go(edit self, tower: Tower, move: RouteMove) -> Bool {
  if move is :climb_up | :climb_down {
    while @scene.stance is :empty_handed(_, some(lean)) and @scene.highest_rung(lean) < lean.top {
      if not @step(tower, :drop_bag) { return false }
    }
  }

  while @step(tower, move) {
    if @scene.stance is not :climbing(_, _) { return true }
  }

  false
}

// One move between two places, or a whole climb, which needs `bags` on the ladder's foot.
pub data Link { from: Size, to: Size, move: RouteMove, bags: Bags }

// `spots` has each block that she can stand in, and `exits` the links that lead to other zones.
pub data Zone { spots: Set<Spot> = Set(), has_home: Bool = false, exits: List<Link> = [] }

pub fn Zone.reaches(self, spot: Spot) -> Bool {
  any columns in -1..=1 { @spots.has(spot.step(columns, 0)) }
}

// A place is a bare scene, and is known by its position in `places`. The first is the start.
pub type Survey {
  pub readonly places: List<Scene>,
  pub readonly zones: List<Zone>,
  zone_numbers: List<u32>,
  links: List<List<Link>>,
  without_bags: Graph,
}

// Returns the places, and the links from each.
fn explore(tower: Tower, start: Scene) -> (List<Scene>, List<List<Link>>) {
  var places = Set.of([start.bare()]), links = List<List<Link>>()
  while links.size < places.size {
    from = links.size
    var found = List<Link>()
    for move in route_moves {
      if move is :drop_bag | :gather_bag { continue }
      var trail = Trail.new(places.key_at(from))
      if not trail.go(tower, move) { continue }
      place = trail.scene.bare()
      to = places.position(place) else places.size
      if to == places.size { places.add(place) }
      found.push(Link { from, to, move, bags: bag_count - trail.scene.bags_in_hand() })
    }

    links.push(found)
  }

  (places.into_list(), links)
}

// She mustn't be on a rung at the start.
pub fn Survey.new(tower: Tower, start: Scene) -> Survey {
  (places, links) = explore(tower, start)
  without_bags = Graph.of(links, (edit edges, outgoing) => {
    for link in outgoing {
      if link.bags == 0 { edges.add(link.to) }
    }
  })

  components = without_bags.strongly_connected_components()
  zone_numbers = components.labels
  var zones = List.filled(components.count, Zone {})
  for number, place in places {
    edit zone = zones[zone_numbers[number]]
    zone.spots.add(place.spot())
    if place.stance == :carrying(tower.home) { zone.has_home = true }
    zone.exits.extend(links[number].filter(link => zone_numbers[link.to] != zone_numbers[number]))
  }

  Survey { places, zones, zone_numbers, links, without_bags }
}

pub fn Survey.zone_of(self, place: Size) -> Size { @zone_numbers[place] }

// Returns the way to the nearest place in the same zone that passes `is_goal`, if there is one.
pub fn Survey.way(self, start: Size, is_goal: fn(Scene) -> Bool) -> List<Link>? {
  path = try @without_bags.shortest_path(start, place => {
    @zone_of(place) == @zone_of(start) and is_goal(@places[place])
  })

  List.filled_by(path.size - 1, at => {
    @links[path[at]].first_where(link => link.to == path[at + 1]) else panic("each edge is a link")
  })
}

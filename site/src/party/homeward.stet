// How a guest who's going home gets to their door. Any other errand is soon given up for another,
// but this one may cross half the room, past several screens and the circles beside them.
import shading { Vec2, clamp }
import ./room { distance, door_reach, limit }
import ./screen { Screen, half_length, sides }

// These are in meters. A way passes a screen's end by at least `berth`, and turns just beyond that.
const berth: F32 = 0.6
const turning_point = half_length + berth + 0.05

// This is a little less than a door's reach, so a guest who gets this near is sure to go out.
const last_stretch = door_reach * 0.9

// Within this many meters of a screen, a step aside could pin a guest against it.
const elbow_room: F32 = 1.2

// The direction to walk in, for a guest whom the crowd would push aside by `swerve`. A circle
// beside a screen can leave no room to pass, so they turn by at most half a right angle, and never
// stop, even if that means brushing through gowns.
pub fn press_on(screens: [Screen], at: Vec2, stop: Vec2, swerve: Vec2) -> Vec2 {
  ahead = (stop - at).normalize_or_zero()
  if screens.any(screen => screen.offset_of(at).length() < elbow_room) { return ahead }
  aside = ahead.perpendicular()
  (ahead + aside * clamp(swerve.dot(aside), -1, 1)).normalize_or_zero()
}

// A walk of this `length` gets to `end`, and begins by going straight to `first`.
data Route { first: Vec2?, end: Vec2, length: F32 }

// Where the shortest way past all the screens first turns, or the door if it's straight. It's none
// if they leave no way through.
pub fn next_stop(screens: [Screen], from: Vec2, door: Vec2) -> Vec2? {
  // Most ways are straight, and this runs at every step.
  if leads_out(screens, from, door) { return door }

  var unreached = turning_points(screens)
  var routes: List<Route> = [Route { first: none, end: from, length: 0 }]
  while routes.min_by(route => route.length) is some(found) {
    shortest = copy found
    if shortest.end == door { return shortest.first }
    routes.retain(route => route.end != shortest.end)
    unreached.retain(point => point != shortest.end)

    var onward = unreached.filter(point => is_clear(screens, shortest.end, point))
    if leads_out(screens, shortest.end, door) { onward.push(door) }
    for end in onward {
      length = shortest.length + distance(shortest.end, end)
      routes.push(Route { first: shortest.first else end, end, length })
    }
  }

  none
}

fn is_clear(screens: [Screen], from: Vec2, to: Vec2) -> Bool {
  not screens.any(screen => screen.bars_way(from, to, berth: berth))
}

// A guest goes out from a little way off, so the last stretch only has to be in sight.
fn leads_out(screens: [Screen], from: Vec2, door: Vec2) -> Bool {
  doorstep = door + limit(from - door, last_stretch)
  is_clear(screens, from, doorstep) and not screens.any(screen => screen.blocks(doorstep, door))
}

// There's one past each end that a wall or another screen doesn't crowd.
fn turning_points(screens: [Screen]) -> List<Vec2> {
  points = screens.flat_map(screen => {
    sides.filter(side => not screen.is_closed(side)).map(side => screen.point(side * turning_point))
  })

  points.filter(point => screens.all(screen => screen.offset_of(point).length() > berth))
}

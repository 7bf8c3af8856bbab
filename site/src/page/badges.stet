// The badge that each asker bears. It lies over the room, so it's the same size at any zoom and in
// any lens.
import browser
import shading { Camera2d, Vec2, vec2 }
import ../party/favors { Kind, kind_of }
import ../party/party { Party }
import ./favor_bar { KindIcon }

// These are in pixels. A badge keeps its middle this far from the view's edge, from its asker and
// from another badge.
const margin: F32 = 24
const hover: F32 = 32
const spacing: F32 = 34

// A badge that would cover another moves aside by the first of these that's free. Each of two
// others may block two, and in a corner only one way is open.
const sidesteps: [F32; 9] = [0, 1, -1, 2, -2, 3, -3, 4, -4]

// `at` is in pixels from the top left of the view. `heading` is the way to the asker, in radians.
data Badge { key number: Size, kind: Kind, at: Vec2, heading: F32 }

var shown: List<Badge> = []

pub fn refresh(party: Party, camera: Camera2d, canvas: HTMLCanvasElement) {
  @shown = of(party, camera, vec2(F32(canvas.client_width), F32(canvas.client_height)))
}

fn of(party: Party, camera: Camera2d, size: Vec2) -> List<Badge> {
  var badges = List<Badge>()
  for favor in party.favors.open {
    place = party.guests[favor.asker.find(party) else continue].at
    asker = (place - camera.top_left) * (size.y / camera.size.y)
    spots = spots_for(asker, size)
    at = spots.first_where(spot => badges.all(other => (other.at - spot).length() >= spacing - 1))
      else spots[0]
    heading = (asker.y - at.y).atan2(asker.x - at.x)
    badges.push(Badge { number: favor.number, kind: kind_of(favor.wish), at, heading })
  }

  badges
}

// The best spot comes first. It's over the asker, or under one who's at the top of the view, or at
// the edge that's nearest to one who's out of it.
fn spots_for(asker: Vec2, size: Vec2) -> List<Vec2> {
  is_in_view = 0 <= asker.x <= size.x and 0 <= asker.y <= size.y
  rise = if not is_in_view { 0 } else if asker.y < margin + hover { hover } else { -hover }
  best = keep_in_view(asker + vec2(0, rise), size)
  aside = if 0 <= asker.x <= size.x { vec2(spacing, 0) } else { vec2(0, spacing) }
  sidesteps[..].map(steps => keep_in_view(best + aside * steps, size))
}

fn keep_in_view(at: Vec2, size: Vec2) -> Vec2 {
  vec2(max(min(at.x, size.x - margin), margin), max(min(at.y, size.y - margin), margin))
}

pub view Badges() {
  <div class="pins" aria-hidden="true">
    for badge in @shown {
      <div
        class="pin kind-{badge.kind.name}"
        style.left="{badge.at.x}px"
        style.top="{badge.at.y}px"
      >
        <i style.rotate="{badge.heading}rad"></i>
        <KindIcon kind={badge.kind}/>
      </div>
    }
  </div>
}

// Chooses where the ball starts. In order of preference, that's:
//
// 1. The teacher's own start.
// 2. A place on the open side of a first mark on a wall, unless only the other side leads on.
// 3. A place from which every landing is reached with no planning, if the scene has no pins.
// 4. The place from which a planned route gets furthest.
//
// race.stet breaks the ties in 3 and 4, places.stet has the places, and sides.stet the sides.
part places, sides

import vectors { vec2 }
import ./arc { gravity }
import ./geometry { Vector }
import ./route { Trial }
import ./scene { Scene }

// It's none if every place that's tried is inside scenery.
pub fn choose_start(scene: Scene) -> Vector? {
  // The teacher's own start is always obeyed.
  claim if scene.start is not none { identical(result, scene.start) }

  if scene.start is not none { return scene.start }
  best = try best_start(scene, places_above)
  if best.gets_to_first_mark() {
    preferring_open_side(scene, best)
  } else {
    start_to_refuse_from(scene, best.start)
  }
}

// If the best start is on the closed side of the first mark, the open side gets a search of its
// own.
fn preferring_open_side(scene: Scene, best: Trial) -> Vector? {
  side = open_side_away_from(scene, best.start) else return best.start
  open = best_start(scene, whole_or_shorter => places_on_side(whole_or_shorter, side))
  if leads_further(best, open) { best.start } else { open?.start }
}

// The other side gets past landing 1, and further than the open side. If both are refused at the
// same later landing, it's enough that only the other side has a frame to offer for that.
fn leads_further(other: Trial, open: Trial?) -> Bool {
  reached = open?.reached else 0
  if other.reached != reached { return other.reached > max(reached, 1) }
  reached > 0 and other.nearest_frame is not none and open?.nearest_frame is none
}

// A first mark that neither side gets to is refused for the open side's reason.
fn start_to_refuse_from(scene: Scene, start: Vector) -> Vector {
  side = open_side_away_from(scene, start) else return start
  places_above(scene).first_where(place => is_on_side(scene, place, side)) else start
}

// `places` gives the places to try. They depend on the marks, so it's asked again for a scene
// that's cut short.
fn best_start(scene: Scene, places: fn(Scene) -> List<Vector>) -> Trial? {
  if scene.landings.all(landing => landing.pin is none)
      and best_direct_start(scene, places) is some(best)
      and best.reached == scene.landings.size {
    return best
  }

  with_second_chances(scene, route.race(scene, places(scene)), shorter => {
    route.race(scene, [try best_start(shorter, places)?.start])
  })
}

// The start that gets furthest if no arc is raised to help a later one.
fn best_direct_start(scene: Scene, places: fn(Scene) -> List<Vector>) -> Trial? {
  with_second_chances(scene, route.direct_race(scene, places(scene)), shorter => {
    route.direct_race(scene, [try best_direct_start(shorter, places)?.start])
  })
}

// A later mark can make every place a bad one, such as on the roof of a room. So before a landing
// is given up, the scene is cut short after it. `retry` chooses a start for that shorter scene, and
// tries it on the whole one.
fn with_second_chances(scene: Scene, first: Trial?, retry: fn(Scene) -> Trial?) -> Trial? {
  var best = first
  loop {
    reached = best?.reached else 0
    if reached + 1 >= scene.landings.size { return best }
    rival = retry(scene.cut_short(reached + 1)) else return best
    if not rival.beats(best else Trial { start: rival.start, reached: 0 }, scene) { return best }
    if rival.reached == reached { return rival }
    best = rival
  }
}

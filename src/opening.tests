import ./samples { awkward_scene, random_scene }
import ./scene_file

fn hops_of(lines: Str) -> List<route.Hop> {
  scene = scene_file.parse("floor 0 0 900 0\n{lines}")
  route.solve(scene, choose_start(scene) else panic("these scenes have room to start"))
}

expect hops_of("start 7 80\nland 100")[0].arc.from == vec2(7.0, 80.0)

test "the ball keeps its sideways speed through the first bounce" {
  hops = hops_of("land 400\nland {each(280, 400, 520)}")
  expect (hops[0].arc.arrival().x - hops[1].arc.launch().x).abs() < 5.0
}

test "the ball starts higher if a later landing needs it" {
  expect hops_of("land 100\nland 220")[0].arc.from.y == 156.0
  expect hops_of("land 100\nland 220\nwall 160 0 160 150")[0].arc.from.y == 228.0
}

test "the ball starts inside a room" {
  expect hops_of("wall 0 0 0 100 900 100 900 0\nland 30\nland 100")[0].arc.from.y < 100.0
  expect hops_of("wall 900 0 900 300\nland 900 50")[0].arc.from.x < 900.0
}

fn landings_reached(scene: Scene, start: Vector) -> Int {
  hops = route.solve(scene, start) catch miss { return miss.landing }
  hops.size
}

test "no likely start gets further than the one that's chosen" {
  for seed in 0..100 {
    scene = scene_file.parse(random_scene(seed))
    chosen = choose_start(scene) else panic("these scenes have room to start")
    reached = landings_reached(scene, chosen)
    expect likely_starts(scene).all(start => landings_reached(scene, start) <= reached)
  }
}

test "a far mark in a low room doesn't put the start on the roof" {
  expect hops_of("wall 0 0 0 100 900 100 900 0\nland 100\nland 880") fails route.OutOfReach {
    landing: 1,
    ..,
  }
}

test "a wall that's marked twice is reached from inside its room" {
  expect hops_of("wall 0 0 0 300 900 300 900 0\nland 900 100\nland 900 50")[0].arc.from.x < 900.0
}

fn reached_unaided(scene: Scene) -> Int {
  start = choose_start(scene) else return 0
  landings_reached(scene, start)
}

test "the landing that's refused would be refused without the marks that follow it" {
  set_time_limit(120s)
  batch = each(0..5)
  for seed in batch * 100..batch * 100 + 100 {
    for text in [random_scene(seed), awkward_scene(seed)] {
      scene = scene_file.parse(text)
      reached = reached_unaided(scene)
      if reached == scene.landings.size { continue }
      shorter = Scene { ..scene, landings: copy scene.landings[..reached + 1] }
      expect reached_unaided(shorter) <= reached
    }
  }
}

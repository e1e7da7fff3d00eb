// Takes a scene through the steps that the command does, for the other tests.
import ./geometry { Vector }
import ./lesson { Lesson }
import ./opening
import ./route { Hop, OutOfReach }
import ./scene { Scene }
import ./scene_file

// A scene, with its own start or the one that's chosen for it.
pub data Setup { scene: Scene, start: Vector }

pub fn Setup.new(text: Str) -> Setup { Setup.of(scene_file.parse(text)) }

pub fn Setup.of(take scene: Scene) -> Setup {
  start = opening.choose_start(scene) else panic("the scene has no room to start")
  Setup { scene, start }
}

// These two fail if a landing is out of reach.
pub fn Setup.hops(self) -> List<Hop> { route.solve(@scene, @start) }
pub fn Setup.lesson(self) -> Lesson { lesson.work_out(@scene, @start) }

pub fn Setup.refusal(self) -> OutOfReach? {
  _ = @hops() catch miss { return miss }
  none
}

pub fn Setup.landings_reached(self) -> Int { @refusal()?.landing else @scene.landings.size }

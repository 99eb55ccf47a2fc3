// Works out how doors join the rooms.

import ./laws
import ./scene { Id, Place, Scene }

fn lets_light_through(scene: Scene, door: Id) -> Bool {
  proved require scene.has(door)

  scene.traits[door].kind is :transparent_door or not scene.closed.has(door)
}

// Returns the rooms that are one open or transparent door away from any of some rooms.
pub fn rooms_beyond(scene: Scene, rooms: Set<Id>) -> Set<Id> {
  claim every far: Id {
    result.has(far) == any near in rooms { laws.opens_onto(scene, near, far) }
  }

  var beyond = Set<Id>()
  for door in scene.doors {
    invariant every far in beyond {
      any near in rooms { laws.opens_onto(scene, near, far) }
    }

    invariant every done in scene.doors {
      if not _rest.has(done)
          and scene.places[done] is :between(a, b)
          and not laws.is_closed_and_opaque(scene, done) {
        (beyond.has(b) or not rooms.has(a)) and (beyond.has(a) or not rooms.has(b))
      }
    }

    :between(a, b) = scene.places[door] else continue
    if rooms.has(a) and lets_light_through(scene, door) { beyond.add(b) }
    if rooms.has(b) and lets_light_through(scene, door) { beyond.add(a) }
  }

  beyond
}

// Returns the door with the lowest id of those that join two rooms.
pub fn first_between(scene: Scene, a: Id, b: Id) -> Id? {
  claim if result is some(door) {
    laws.is_first_door(scene, door, a, b)
  } else {
    not laws.are_neighbors(scene, a, b)
  }

  doorway = Place.between(a, b).normalized()
  scene.doors.keys().filter(door => scene.places[door] == doorway).min()
}

// Works out which rooms have light, once it has spread through their doors.

import ../proofs/places { is_door_of, stands_open_in }
import ./doors
import ./laws
import ./scene { Id, Scene }
import ./senses

// It only answers for a room that opens onto another, since any other has just its own lights.
pub type Lighting { pub readonly lit_rooms: Set<Id> }

pub spec fn Lighting.fits(self, scene: Scene) -> Bool {
  every room: Id {
    every other: Id {
      if laws.opens_onto(scene, room, other) {
        @lit_rooms.has(room) == laws.has_light(scene, :inside(room))
      }
    }
  }
}

pub fn Lighting.new(scene: Scene) -> Lighting {
  claim result.fits(scene)

  if scene.doors.is_empty() { return Lighting { lit_rooms: Set() } }

  var with_lamps = Set<Id>(), lit_rooms = Set<Id>()
  for light in scene.lit {
    invariant every room in with_lamps {
      any lamp in scene.lit { stands_open_in(scene, lamp, room) }
    }

    invariant every room in lit_rooms {
      any door in scene.lit { is_door_of(scene, door, room) }
    }

    invariant every done in scene.lit {
      _rest.has(done) or every room: Id {
        (with_lamps.has(room) or not stands_open_in(scene, done, room))
          and (lit_rooms.has(room) or not is_door_of(scene, done, room))
      }
    }

    match scene.site_at(:on(light)) {
      :nowhere => {}
      :room(room) => if senses.is_exposed(scene, :on(light)) { with_lamps.add(room) }
      // A door's light goes no further than its own rooms.
      :doorway(a, b) => lit_rooms.extend([a, b])
    }
  }

  lit_rooms.add_all(with_lamps)
  lit_rooms.add_all(doors.rooms_beyond(scene, with_lamps))
  proof places.doors_work_both_ways(scene)
  prove every room: Id {
    if scene.is_room(room) { lit_rooms.has(room) == laws.has_light(scene, :inside(room)) }
  } by {
    places.room_has_light(scene, room)
  }

  Lighting { lit_rooms }
}

// Returns the rooms that have gained or lost their light.
pub fn Lighting.changes_since(self, before: Lighting) -> Set<Id> {
  claim every room: Id {
    result.has(room) == (@lit_rooms.has(room) != before.lit_rooms.has(room))
  }

  @lit_rooms.difference(before.lit_rooms).union(before.lit_rooms.difference(@lit_rooms))
}

// Works out which rooms have light, once it has spread through their doors.

import ./doors
import ./laws
import ./scene { Id, Scene }
import ./senses

// It only answers for a room that opens onto another, since any other has just its own lights.
pub type Lighting { pub readonly lit_rooms: Set<Id> }

pub spec fn Lighting.fits(self, scene: Scene) -> Bool {
  every room: Id {
    every other: Id {
      if laws.opens_onto(scene, room, other) {
        @lit_rooms.has(room) == laws.has_light(scene, :inside(room))
      }
    }
  }
}

pub fn Lighting.new(scene: Scene) -> Lighting {
  claim result.fits(scene)

  if scene.doors.is_empty() { return Lighting { lit_rooms: Set() } }

  var with_lamps = Set<Id>(), lit_rooms = Set<Id>()
  for light in scene.lit {
    match scene.site_at(:on(light)) {
      :nowhere => {}
      :room(room) => if senses.walls_around(scene, :on(light), :sight).is_empty() {
        with_lamps.add(room)
      }
      // A door's light goes no further than its own rooms.
      :doorway(a, b) => lit_rooms.extend([a, b])
    }
  }

  lit_rooms.add_all(with_lamps)
  lit_rooms.add_all(doors.rooms_beyond(scene, with_lamps))
  Lighting { lit_rooms }
}

// Returns the rooms that have gained or lost their light.
pub fn Lighting.changes_since(self, before: Lighting) -> Set<Id> {
  claim every room: Id {
    result.has(room) == (@lit_rooms.has(room) != before.lit_rooms.has(room))
  }

  @lit_rooms.difference(before.lit_rooms).union(before.lit_rooms.difference(@lit_rooms))
}

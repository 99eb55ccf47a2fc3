// Facts about the rooms, walls and light of the places in one scene.

import ../world/laws {
  can_sense, locates, crosses_door, encloses, has_light, has_way_through_door, is_container,
  is_shut_in, opens_onto, perceives_place, shines_on,
}
import ../world/scene { Id, Place, Scene }

pub proof fn is_in_room_around(scene: Scene, id: Id) {
  claim if scene.room_around(:on(id)) is some(room) { scene.is_in(:on(id), room) }
}

pub proof fn doorway_is_exposed(scene: Scene, place: Place, room: Id) {
  claim if scene.is_in(place, room) and scene.sides_of(place) is not none {
    not is_shut_in(scene, place)
  }
}

// An object is in the same rooms as its place, and has the same walls around it.
pub proof fn goes_with_place(scene: Scene, id: Id) {
  require scene.has(id), scene.places[id] is not :offstage

  spec place = scene.places[id]

  claim scene.room_around(:on(id)) == scene.room_around(place) and scene.has_place(place)
  claim scene.sides_of(:on(id)) == scene.sides_of(place)
  claim every room: Id { scene.is_in(:on(id), room) == scene.is_in(place, room) }
  claim is_shut_in(scene, :on(id)) == is_shut_in(scene, place)
}

// A place that isn't shut in has light just if its room does.
pub proof fn shares_light(scene: Scene, here: Place, room: Id) {
  require scene.room_around(here) == room, not is_shut_in(scene, here)
  claim has_light(scene, here) == has_light(scene, :inside(room))

  prove scene.room_around(:inside(room)) == room and not is_shut_in(scene, :inside(room))
}

// A place that's perceived is in the character's room, or is seen through a door.
pub proof fn perceives_only_nearby(scene: Scene, character: Id, place: Place) {
  require scene.is_character(character), perceives_place(scene, character, place)

  spec here = scene.places[character]

  claim place is not :offstage
  claim scene.room_around(here) is some(room)
    and (scene.is_in(place, room) or crosses_door(scene, here, :sight, place))
}

pub proof fn notices_only_nearby(scene: Scene, character: Id, id: Id) {
  require scene.is_character(character)

  spec here = scene.places[character]

  claim if can_sense(scene, character, :sight, id) or locates(scene, character, id) {
    scene.room_around(here) is some(room)
      and (scene.is_in(:on(id), room) or crosses_door(scene, here, :sight, :on(id)))
  }

  if scene.places.get(id) is some(place) and perceives_place(scene, character, place) {
    perceives_only_nearby(scene, character, place)
  }
}

// Whoever can see anything can see themselves.
pub proof fn sees_themselves(scene: Scene, character: Id) {
  require scene.is_character(character)
  claim every id: Id {
    if can_sense(scene, character, :sight, id) { can_sense(scene, character, :sight, character) }
  }
}

pub proof fn no_wall_spans_rooms(scene: Scene, here: Place, there: Place) {
  claim every wall: Id {
    if is_container(scene, wall) and encloses(scene, wall, here) and encloses(scene, wall, there) {
      scene.room_around(here) == scene.room_around(there)
    }
  }
}

// An object is seen through a door just if its place is, or else its inside, as a room's is.
pub proof fn shows_through_door(scene: Scene, here: Place, id: Id) {
  require scene.has(id)
  claim crosses_door(scene, here, :sight, :on(id))
    == (crosses_door(scene, here, :sight, scene.places[id])
      or (scene.traits[id].kind.has_inside() and crosses_door(scene, here, :sight, :inside(id))))

  prove if is_shut_in(scene, :on(id)) { is_shut_in(scene, :inside(id)) }

  if scene.places[id] is not :offstage { goes_with_place(scene, id) }
}

// Tests whether an object other than a door is in a room, with nothing to hide it.
pub spec fn stands_open_in(scene: Scene, id: Id, room: Id) -> Bool {
  scene.sides_of(:on(id)) is none
    and scene.room_around(:on(id)) == room
    and not is_shut_in(scene, :on(id))
}

pub spec fn is_door_of(scene: Scene, id: Id, room: Id) -> Bool {
  scene.sides_of(:on(id)) is not none and scene.is_in(:on(id), room)
}

pub spec fn lights_room(scene: Scene, light: Id, room: Id) -> Bool {
  stands_open_in(scene, light, room)
    or is_door_of(scene, light, room)
    or (scene.room_around(:on(light)) is some(far)
      and stands_open_in(scene, light, far)
      and opens_onto(scene, far, room))
}

proof fn ways_to_light_room(scene: Scene, light: Id, room: Id) {
  require scene.is_room(room)
  claim shines_on(scene, light, :inside(room)) == lights_room(scene, light, room)

  prove scene.room_around(:inside(room)) == room and not is_shut_in(scene, :inside(room))

  doorway_is_exposed(scene, :on(light), room)
  if scene.room_around(:on(light)) is some(far) {
    prove opens_onto(scene, far, room) == opens_onto(scene, room, far)
  }
}

pub proof fn room_has_light(scene: Scene, room: Id) {
  require scene.is_room(room)
  claim has_light(scene, :inside(room))
    == any light in scene.lit { lights_room(scene, light, room) }

  prove every light: Id {
    shines_on(scene, light, :inside(room)) == lights_room(scene, light, room)
  } by {
    ways_to_light_room(scene, light, room)
  }
}

pub proof fn doors_work_both_ways(scene: Scene) {
  claim every near: Id {
    every far: Id {
      if opens_onto(scene, near, far) {
        opens_onto(scene, far, near) and near != far and scene.is_room(near) and scene.is_room(far)
      }
    }
  }
}

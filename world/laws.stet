// Says what a character can see, reach and feel, for the claims in the other modules. None of this
// is built. It's kept apart from the code that it checks, and shouldn't be merged with it.

import ./memory { Memory, Mind }
import ./scene { Id, Place, Scene }
import ./senses { Barrier, Sense }

// Tests whether a place is inside a container, at any depth. Its top doesn't count.
pub spec fn encloses(scene: Scene, container: Id, place: Place) -> Bool {
  decreases scene.depth(place)
  claim if result { scene.holds(container, place) }

  holder = place.holder() else return false
  scene.has(holder)
    and (place == :inside(container) or encloses(scene, container, scene.places[holder]))
}

pub spec fn is_container(scene: Scene, id: Id) -> Bool {
  scene.has(id) and scene.traits[id].kind is :opaque_container | :transparent_container
}

pub spec fn is_door(scene: Scene, id: Id) -> Bool {
  scene.has(id) and scene.traits[id].kind is :opaque_door | :transparent_door
}

// Any closed container blocks reach, and only an opaque one blocks sight and light.
pub spec fn blocks(scene: Scene, id: Id, sense: Sense) -> Bool {
  is_container(scene, id)
    and scene.closed.has(id)
    and (sense is :reach or scene.traits[id].kind is :opaque_container)
}

pub spec fn separates(scene: Scene, wall: Id, sense: Sense, here: Place, there: Place) -> Bool {
  blocks(scene, wall, sense) and encloses(scene, wall, here) != encloses(scene, wall, there)
}

pub spec fn share_room(scene: Scene, here: Place, there: Place) -> Bool {
  scene.room_around(here) is some(room) and scene.is_in(there, room)
}

pub spec fn has_way_between(scene: Scene, here: Place, sense: Sense, there: Place) -> Bool {
  share_room(scene, here, there)
    and every wall: Id { not separates(scene, wall, sense, here, there) }
}

// Tests whether an object is in the same room as a place, with no other object blocking the way.
pub spec fn has_way_to(scene: Scene, here: Place, sense: Sense, id: Id) -> Bool {
  scene.has(id) and share_room(scene, here, :on(id)) and every wall: Id {
    wall == id or not separates(scene, wall, sense, here, scene.places[id])
  }
}

pub spec fn joins(scene: Scene, door: Id, a: Id, b: Id) -> Bool {
  scene.places.get(door) is some(place) and (place == :between(a, b) or place == :between(b, a))
}

pub spec fn are_neighbors(scene: Scene, a: Id, b: Id) -> Bool {
  any door: Id { joins(scene, door, a, b) }
}

pub spec fn is_first_door(scene: Scene, door: Id, a: Id, b: Id) -> Bool {
  joins(scene, door, a, b) and every other: Id {
    if joins(scene, other, a, b) { door <= other }
  }
}

pub spec fn is_closed_and_opaque(scene: Scene, door: Id) -> Bool {
  scene.closed.has(door) and scene.traits[door].kind is :opaque_door
}

// Tests whether sight and light can cross from one room to another by a single door.
pub spec fn opens_onto(scene: Scene, near: Id, far: Id) -> Bool {
  any door: Id {
    joins(scene, door, near, far) and not is_closed_and_opaque(scene, door)
  }
}

pub spec fn is_shut_in(scene: Scene, place: Place) -> Bool {
  any wall: Id { blocks(scene, wall, :sight) and encloses(scene, wall, place) }
}

// Tests whether sight and light pass between a place and one in the next room. They don't get to
// that room's other doors.
pub spec fn has_way_through_door(scene: Scene, here: Place, there: Place) -> Bool {
  near = scene.room_around(here) else return false
  far = scene.room_around(there) else return false
  scene.sides_of(there) is none
    and opens_onto(scene, near, far)
    and not is_shut_in(scene, here)
    and not is_shut_in(scene, there)
}

pub spec fn shines_on(scene: Scene, light: Id, here: Place) -> Bool {
  has_way_to(scene, here, :sight, light) or has_way_through_door(scene, here, :on(light))
}

pub spec fn has_light(scene: Scene, here: Place) -> Bool {
  any light in scene.lit { shines_on(scene, light, here) }
}

// Tests whether a sense gets to a place in the next room. Only sight does, if that room has light.
pub spec fn crosses_door(scene: Scene, here: Place, sense: Sense, there: Place) -> Bool {
  far = scene.room_around(there) else return false
  sense is :sight and has_way_through_door(scene, here, there) and has_light(scene, :inside(far))
}

pub spec fn can_sense(scene: Scene, character: Id, sense: Sense, id: Id) -> Bool {
  here = scene.places.get(character) else return false
  (has_way_to(scene, here, sense, id) or crosses_door(scene, here, sense, :on(id)))
    and (sense is :reach or has_light(scene, here))
}

// Tests whether a way meets one wall before another. It leads out through the walls around its
// start, and then in through the others.
pub spec fn comes_before(scene: Scene, here: Place, wall: Id, other: Id) -> Bool {
  if encloses(scene, other, here) {
    encloses(scene, wall, here) and scene.holds(other, :on(wall))
  } else {
    encloses(scene, wall, here) or scene.holds(wall, :on(other))
  }
}

// Tests whether a wall is the first of those between two places.
pub spec fn is_first_wall_between(
  scene: Scene,
  wall: Id,
  sense: Sense,
  here: Place,
  there: Place,
) -> Bool {
  separates(scene, wall, sense, here, there) and every other: Id {
    if other != wall and separates(scene, other, sense, here, there) {
      comes_before(scene, here, wall, other)
    }
  }
}

// Tests whether a wall is the first of those between a place and an object.
pub spec fn is_first_wall(scene: Scene, wall: Id, sense: Sense, here: Place, id: Id) -> Bool {
  there = scene.places.get(id) else return false
  wall != id and separates(scene, wall, sense, here, there) and every other: Id {
    if other != id and other != wall and separates(scene, other, sense, here, there) {
      comes_before(scene, here, wall, other)
    }
  }
}

// Tests whether a place is in a neighbor of another's room. The neighbor's doors don't count.
pub spec fn is_next_door(scene: Scene, here: Place, there: Place) -> Bool {
  near = scene.room_around(here) else return false
  far = scene.room_around(there) else return false
  scene.sides_of(there) is none and are_neighbors(scene, near, far)
}

// Tests whether a barrier is the first that hides a place next door from someone who has light.
pub spec fn explains_next_door(scene: Scene, barrier: Barrier, here: Place, there: Place) -> Bool {
  near = scene.room_around(here) else return false
  far = scene.room_around(there) else return false
  if is_shut_in(scene, here) {
    barrier is :closed(wall)
      and encloses(scene, wall, here)
      and is_first_wall_between(scene, wall, :sight, here, there)
  } else if not opens_onto(scene, near, far) {
    barrier is :closed(door) and is_first_door(scene, door, near, far)
  } else if not has_light(scene, :inside(far)) {
    barrier is :darkness
  } else if is_shut_in(scene, there) {
    barrier is :closed(wall) and is_first_wall_between(scene, wall, :sight, here, there)
  } else {
    barrier is :clear
  }
}

// Tests whether a barrier is the first thing that lies between a character and an object. So in the
// dark, or in a room that the sense can't get to, no container is named.
pub spec fn explains(scene: Scene, barrier: Barrier, character: Id, sense: Sense, id: Id) -> Bool {
  here = scene.places.get(character) else return false
  is_near = share_room(scene, here, :on(id))
  is_dark = sense is :sight and not has_light(scene, here)
  if sense is :sight and is_next_door(scene, here, :on(id)) {
    return if is_dark {
      barrier is :darkness
    } else {
      explains_next_door(scene, barrier, here, :on(id))
    }
  }

  scene.has(id) and match barrier {
    :clear => can_sense(scene, character, sense, id)
    :elsewhere => not is_near
    :darkness => is_near and is_dark
    :closed(wall) => is_near and not is_dark and is_first_wall(scene, wall, sense, here, id)
  }
}

// Tests whether a barrier is the first thing that stops a character's hand on its way to a place.
// Unlike an object, a place can be cut off by its own holder.
pub spec fn explains_place(scene: Scene, barrier: Barrier, character: Id, there: Place) -> Bool {
  here = scene.places.get(character) else return false
  match barrier {
    :clear => has_way_between(scene, here, :reach, there)
    :elsewhere => not share_room(scene, here, there)
    :darkness => false
    :closed(wall) =>
      share_room(scene, here, there) and is_first_wall_between(scene, wall, :reach, here, there)
  }
}

pub spec fn is_in_play(scene: Scene, id: Id) -> Bool { scene.room_around(:on(id)) is not none }

// Tests whether a character can tell what's at a place, and so also what isn't.
pub spec fn perceives_place(scene: Scene, character: Id, place: Place) -> Bool {
  here = scene.places.get(character) else return false
  is_own = place is :carried_by(owner) | :worn_by(owner) and owner == character
  is_in_view =
    has_way_between(scene, here, :sight, place) or crosses_door(scene, here, :sight, place)
  (is_own and is_in_play(scene, character)) or (has_light(scene, here) and is_in_view)
}

// Tests whether a character can tell where an object is.
pub spec fn locates(scene: Scene, character: Id, id: Id) -> Bool {
  place = scene.places.get(id) else return false
  perceives_place(scene, character, place) or (id == character and is_in_play(scene, id))
}

// Tests whether a character can see or feel an object now. They feel what directly holds them, but
// that doesn't locate it.
pub spec fn perceives(scene: Scene, character: Id, id: Id) -> Bool {
  here = scene.places.get(character) else return false
  can_sense(scene, character, :sight, id)
    or locates(scene, character, id)
    or (here.holder() == id and is_in_play(scene, character))
}

pub spec fn perceives_in_own_room(scene: Scene, character: Id, id: Id) -> Bool {
  here = scene.places.get(character) else return false
  perceives(scene, character, id) and share_room(scene, here, :on(id))
}

// Tests whether a character can tell that they're in a room, because they see it around them or are
// directly inside it.
pub spec fn can_tell_room(scene: Scene, character: Id, room: Id) -> Bool {
  here = scene.places.get(character) else return false
  scene.room_around(here) == room
    and (here == :inside(room) or can_sense(scene, character, :sight, room))
}

// Tests whether a change shows a character nothing new. Whatever they see after it, they saw before
// it, and whatever they can locate is where they already perceived it.
pub spec fn shows_nothing_new(before: Scene, after: Scene, character: Id) -> Bool {
  every id: Id {
    (can_sense(before, character, :sight, id) or not can_sense(after, character, :sight, id))
      and if locates(after, character, id) {
        locates(before, character, id) and before.places.get(id) == after.places.get(id)
      }
  }
}

// Tests whether a character has grounds to replace a memory. The new one has to be true, and they
// have to perceive that it is. They can only miss an object from where they believed it to be.
pub spec fn may_revise(scene: Scene, character: Id, id: Id, before: Memory, after: Memory) -> Bool {
  true_place = scene.places.get(id) else return false
  match after {
    :unknown => false
    :at(place) => place == true_place and locates(scene, character, id)
    :missing_from(place) =>
      before == :at(place) and place != true_place and perceives_place(scene, character, place)
  }
}

// Returns the object that marks a place for someone who believes that they're in a room, whether or
// not they've seen that object.
pub spec fn marker(place: Place, room: Id?) -> Id? {
  match place {
    :offstage => none
    :inside(holder) | :on(holder) | :carried_by(holder) | :worn_by(holder) => holder
    :between(a, b) => if room == a { b } else if room == b { a } else { min(a, b) }
  }
}

pub spec fn landmark(mind: Mind, character: Id, id: Id) -> Id? {
  :at(place) | :missing_from(place) = mind.recall(id) else return none
  object = try marker(place, mind.last_room)
  if object == character or mind.has_seen(object) { object } else { none }
}

// Tests whether an object is in a room, or is one of its doors.
pub spec fn belongs_to(scene: Scene, id: Id, room: Id) -> Bool {
  scene.room_around(:on(id)) == room
    or (scene.places.get(id) is some(:between(_, second)) and second == room)
}

pub spec fn is_within_one_door(scene: Scene, id: Id, room: Id) -> Bool {
  belongs_to(scene, id, room)
    or (not is_door(scene, id)
      and scene.room_around(:on(id)) is some(far)
      and opens_onto(scene, room, far))
}

pub spec fn is_increasing(ids: [Id]) -> Bool {
  every later in 0..ids.size {
    every earlier in 0..later { ids[earlier] < ids[later] }
  }
}

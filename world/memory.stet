// Keeps what one character has seen, and where they believe that things are.

import ../proofs/places
import ./laws
import ./scene { Id, Place, Scene }
import ./senses { Zone }

// Where a character believes that an object is, which may be out of date.
pub type Memory =
  // They've never perceived where it is.
  | unknown
  // They last perceived it here.
  | at(Place)
  // They last perceived it here, and have since found it gone.
  | missing_from(Place)

// Returns where the object was last perceived, whether or not it has since been found gone.
pub fn Memory.last_place(self) -> Place? {
  match self {
    :unknown => none
    :at(place) | :missing_from(place) => place
  }
}

// No other module can write the fields, so that only `perceive` can change them.
pub type Mind {
  seen: Set<Id> = Set(),
  memories: Map<Id, Memory> = Map(),
  // The last room that they saw around them or were directly inside.
  pub readonly last_room: Id? = none,
}

pub fn Mind.new() -> Mind { Mind {} }

pub spec fn Mind.is_blank(self) -> Bool {
  @last_room is none and every id: Id { not @has_seen(id) and @recall(id) is :unknown }
}

pub fn Mind.has_seen(self, id: Id) -> Bool { @seen.has(id) }

pub fn Mind.recall(self, id: Id) -> Memory { @memories.get(id) else :unknown }

// Returns the object by which a question can tell another apart, for this mind's character.
pub fn Mind.landmark(self, character: Id, id: Id) -> Id? {
  claim result == laws.landmark(self, character, id)

  place = try @recall(id).last_place()
  landmark = match place {
    :between(a, b) if @last_room == min(a, b) => max(a, b)
    else => try place.holder()
  }

  // A remembered place can name what was never seen, such as the room behind a closed door.
  if landmark == character or @has_seen(landmark) { landmark } else { none }
}

// Tests whether all that has changed in a mind is something that its character can perceive.
pub spec fn Mind.follows_from(self, before: Mind, scene: Scene, character: Id) -> Bool {
  room_follows = @last_room == before.last_room
    or (@last_room is some(room) and laws.can_tell_room(scene, character, room))
  room_follows and every id: Id {
    (@recall(id) == before.recall(id)
        or laws.may_revise(scene, character, id, before.recall(id), @recall(id)))
      and (@has_seen(id) == before.has_seen(id)
        or (@has_seen(id) and laws.can_sense(scene, character, :sight, id)))
  }
}

// Tests whether a mind has taken in all that its character can perceive.
pub spec fn Mind.is_current(self, scene: Scene, character: Id) -> Bool {
  @is_current_about_room(scene, character)
    and every id: Id { @is_current_about(scene, character, id) }
}

pub spec fn Mind.is_current_about_room(self, scene: Scene, character: Id) -> Bool {
  room = scene.room_around(:on(character)) else return true
  @last_room == room or not laws.can_tell_room(scene, character, room)
}

pub spec fn Mind.is_current_about(self, scene: Scene, character: Id, id: Id) -> Bool {
  place = scene.places.get(id) else return @recall(id) is :unknown and not @has_seen(id)
  if @has_seen(id) and not @has_seen(character) { return false }
  if laws.can_sense(scene, character, :sight, id) and not @has_seen(id) { return false }
  if laws.locates(scene, character, id) { return @recall(id) == :at(place) }
  if @recall(id) is :at(believed) {
    return scene.has_place(believed) and not laws.perceives_place(scene, character, believed)
  }

  true
}

// Tests whether a mind's memories are of objects and places that a scene has. Whoever has seen
// anything has also seen themselves.
pub spec fn Mind.belongs_in(self, scene: Scene, character: Id) -> Bool {
  every id: Id {
    (scene.has(id) or @recall(id) is :unknown)
      and (not @has_seen(id) or (scene.has(id) and @has_seen(character)))
      and if @recall(id) is :at(place) { scene.has_place(place) }
  }
}

// Tests whether looking at an object would show a character nothing new.
pub spec fn Mind.has_taken_in(self, scene: Scene, character: Id, id: Id) -> Bool {
  place = scene.places.get(id) else return true
  (@has_seen(id) or not laws.can_sense(scene, character, :sight, id))
    and (@recall(id) == :at(place) or not laws.locates(scene, character, id))
}

// Takes in all that the character can see and feel now. Only the objects in `ids` can be new to
// them, though any may be found gone.
pub fn Mind.perceive(edit self, scene: Scene, character: Id, sight: Zone, ids: [Id]) {
  proved require sight.is_for(scene, character, :sight), @belongs_in(scene, character)
  proved require every id: Id { scene.has(id) or not ids.has(id) }
  proved require every id: Id { ids.has(id) or @has_taken_in(scene, character, id) }
  claim @follows_from(old self, scene, character)
  claim @is_current(scene, character)

  for at, id in ids {
    invariant @follows_from(old self, scene, character)
    invariant every done in 0..at { @has_taken_in(scene, character, ids[done]) }

    is_visible = sight.has_object(scene, id)
    if is_visible { @seen.add(id) }

    // Seeing a closed chest from the inside doesn't show where it is.
    place = scene.places[id]
    if (is_visible and sight.has_place(scene, place)) or senses.feels_object(scene, character, id) {
      @memories[id] = :at(place)
    }
  }

  prove every id: Id { @has_taken_in(scene, character, id) }
  proof places.sees_themselves(scene, character)
  prove @has_taken_in(scene, character, character)
  @notice_absences(scene, character, sight)
  if sight.room is some(room)
      and (scene.places[character] == :inside(room) or sight.has_object(scene, room)) {
    @last_room = room
  }
}

// Returns what becomes of a memory once a character has checked it against what they perceive.
spec fn after_looking(scene: Scene, character: Id, id: Id, memory: Memory) -> Memory {
  :at(expected) = memory else return memory
  is_missed = scene.places.get(id) != expected and laws.perceives_place(scene, character, expected)
  if is_missed { :missing_from(expected) } else { memory }
}

fn Mind.notice_absences(edit self, scene: Scene, character: Id, sight: Zone) {
  proved require sight.is_for(scene, character, :sight), @belongs_in(scene, character)
  claim every id: Id {
    @recall(id) == after_looking(scene, character, id, (old self).recall(id))
  }

  for id, edit memory in @memories {
    prove memory == (old self).recall(id)
    if memory is :at(expected)
        and expected != scene.places[id]
        and can_inspect(scene, character, sight, expected) {
      memory = :missing_from(expected)
    }

    prove memory == after_looking(scene, character, id, (old self).recall(id))
  }
}

fn can_inspect(scene: Scene, character: Id, sight: Zone, place: Place) -> Bool {
  proved require sight.is_for(scene, character, :sight), scene.has_place(place)
  claim result == laws.perceives_place(scene, character, place)

  sight.has_place(scene, place) or senses.feels_place(scene, character, place)
}

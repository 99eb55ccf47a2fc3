// A world of rooms, containers and belongings, for a story engine that keeps its own prose and
// command parsing.

import ./world/scene { Id, Place, Refusal, Scene, Traits }
import ./world/senses { Barrier, Sense, Zone }

// One story's objects. Every list of ids that it returns is in increasing order.
pub type World { scene: Scene }

// Makes an empty world.
export fn World.new() -> World { World { scene: Scene() } }

// Adds an object, which starts offstage, open and unlit.
export fn World.add(edit self, traits: Traits) -> Id { @scene.add(traits) }

// Moves an object, along with all that it holds. Only what's impossible is refused: whether a
// character may make the move is for the engine to decide.
export fn World.move(edit self, id: Id, place: Place) fails Refusal { @scene.move(id, place) }

// Closes or opens a container.
export fn World.set_closed(edit self, id: Id, is_closed: Bool) fails Refusal {
  @scene.set_closed(id, is_closed)
}

// Sets whether an object gives light. Any object can, and a room that does needs no lamp.
export fn World.set_lit(edit self, id: Id, is_lit: Bool) fails Refusal {
  @scene.set_lit(id, is_lit)
}

// Returns what an object is.
export fn World.traits(self, id: Id) -> Traits fails Refusal {
  @scene.check_id(id)
  @scene.traits[id]
}

// Returns where an object really is.
export fn World.place(self, id: Id) -> Place fails Refusal {
  @scene.check_id(id)
  @scene.places[id]
}

// Returns the room that an object is in at any depth, or none if it's out of play. A room's room is
// itself.
export fn World.room(self, id: Id) -> Id? fails Refusal {
  @scene.check_id(id)
  @scene.room_of(id)
}

// Tests whether an object is a closed container.
export fn World.is_closed(self, id: Id) -> Bool fails Refusal {
  @scene.check_id(id)
  @scene.closed.has(id)
}

// Tests whether an object gives light of its own.
export fn World.is_lit(self, id: Id) -> Bool fails Refusal {
  @scene.check_id(id)
  @scene.lit.has(id)
}

// Lists the objects that are directly at a place, whether or not anyone can see them. It never
// lists a room.
export fn World.objects_at(self, place: Place) -> List<Id> fails Refusal {
  if place.holder() is some(holder) { @scene.check_id(holder) }
  @scene.ids_where(id => @scene.places[id] == place and @scene.traits[id].kind is not :room)
}

// Lists what a character can see. That includes themselves, and the room or the closed container
// that they're in, so it's empty only if they're in the dark or out of play.
export fn World.visible(self, character: Id) -> List<Id> fails Refusal {
  @objects_open_to(character, :sight)
}

// Lists what a character can touch, with or without light. That includes themselves, and the room
// or the closed container that they're in.
export fn World.reachable(self, character: Id) -> List<Id> fails Refusal {
  @objects_open_to(character, :reach)
}

// Returns what stops a character from seeing an object.
export fn World.sight_barrier(self, character: Id, target: Id) -> Barrier fails Refusal {
  @barrier(character, target, :sight)
}

// Returns what stops a character from touching an object.
export fn World.reach_barrier(self, character: Id, target: Id) -> Barrier fails Refusal {
  @barrier(character, target, :reach)
}

fn World.objects_open_to(self, character: Id, sense: Sense) -> List<Id> fails Refusal {
  @scene.check_character(character)
  zone = Zone(@scene, character, sense)
  @scene.ids_where(id => zone.has_object(@scene, id))
}

fn World.barrier(self, character: Id, target: Id, sense: Sense) -> Barrier fails Refusal {
  @scene.check_character(character)
  @scene.check_id(target)
  Zone(@scene, character, sense).barrier(@scene, target)
}

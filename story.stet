// A world of rooms, containers and belongings, for a story engine that keeps its own prose and
// command parsing.

import ./world/scene { Id, Place, Refusal, Scene, Traits }

// One story's objects. Every list of ids that it returns is in increasing order.
pub type World { scene: Scene }

// Makes an empty world.
export fn World.new() -> World { World { scene: Scene() } }

// Adds an object, which starts offstage.
export fn World.add(edit self, traits: Traits) -> Id { @scene.add(traits) }

// Moves an object, along with all that it holds. Only what's impossible is refused: whether a
// character may make the move is for the engine to decide.
export fn World.move(edit self, id: Id, place: Place) fails Refusal { @scene.move(id, place) }

// Returns what an object is.
export fn World.traits(self, id: Id) -> Traits fails Refusal {
  @scene.check_id(id)
  @scene.traits[id]
}

// Returns where an object really is.
export fn World.place(self, id: Id) -> Place fails Refusal {
  @scene.check_id(id)
  @scene.places[id]
}

// Lists the objects that are directly at a place, whether or not anyone can see them. It never
// lists a room.
export fn World.objects_at(self, place: Place) -> List<Id> fails Refusal {
  if place.holder() is some(holder) { @scene.check_id(holder) }
  @scene.ids_where(id => @scene.places[id] == place and @scene.traits[id].kind is not :room)
}

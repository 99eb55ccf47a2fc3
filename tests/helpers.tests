// The two worlds that the example tests start from, and short ways to add to them.

import ../story { World }
import ../world/scene { Id, Place, Traits }

// These are the ids of the rooms, in both worlds.
pub const hall = 0
pub const study = 1
pub const garden = 2
pub const cellar = 3
pub const vault = 4

// The hall, the study and the garden give light, and the cellar and the vault are dark.
pub fn empty_rooms() -> World {
  var world = World()
  for name in ["hall", "study", "garden", "cellar", "vault"] {
    _ = add(edit world, name, :offstage, Traits { kind: :room })
  }

  for room in [hall, study, garden] { world.set_lit(room, true) }
  world
}

// These are the ids of what `house` adds to the rooms.
pub const desk = 5
pub const glass_box = 6
pub const chest = 7
pub const brass_key = 8
pub const iron_key = 9
pub const lamp = 10
pub const cloak = 11
pub const ann = 12
pub const bob = 13

// Ann is in a furnished hall, and Bob is alone in the cellar. There are no doors.
pub fn house() -> World {
  var world = empty_rooms()
  _ = add_supporter(edit world, "desk")
  _ = add(edit world, "glass box", :on(desk), Traits { kind: :transparent_container })
  _ = add_container(edit world, "chest")
  _ = add(edit world, "brass key", :inside(glass_box))
  _ = add(edit world, "iron key", :inside(chest))
  _ = add(edit world, "lamp", :on(desk))
  _ = add(edit world, "cloak", :on(chest), Traits { kind: :thing, is_wearable: true })

  // The characters come last, so that they don't watch the house being built.
  _ = add_character(edit world, "Ann")
  _ = add_character(edit world, "Bob", :inside(cellar))
  world
}

// A name's last word is its noun, and the others are adjectives.
pub fn set_name(edit world: World, id: Id, name: Str) {
  match name.cut_last(' ') {
    (adjectives, some(noun)) => world.set_words(id, noun, adjectives)
    (_, none) => world.set_words(id, name, "")
  }
}

pub fn add(
  edit world: World,
  name: Str,
  place: Place = :inside(hall),
  traits: Traits = Traits { kind: :thing },
) -> Id {
  id = world.add(traits)
  set_name(edit world, id, name)
  if place is not :offstage { world.move(id, place) }
  id
}

pub fn add_character(edit world: World, name: Str, place: Place = :inside(hall)) -> Id {
  add(edit world, name, place, Traits { kind: :character })
}

pub fn add_supporter(edit world: World, name: Str, place: Place = :inside(hall)) -> Id {
  add(edit world, name, place, Traits { kind: :thing, is_supporter: true })
}

// It's opaque, and things can go on it as well as in it.
pub fn add_container(
  edit world: World,
  name: Str,
  place: Place = :inside(hall),
  is_closed: Bool = false,
) -> Id {
  container = add(edit world, name, place, Traits { kind: :opaque_container, is_supporter: true })
  if is_closed { world.set_closed(container, true) }
  container
}

pub fn add_door(edit world: World, name: Str, a: Id, b: Id, is_closed: Bool = false) -> Id {
  door = add(edit world, name, :between(a, b), Traits { kind: :opaque_door })
  if is_closed { world.set_closed(door, true) }
  door
}

// A window is a closed transparent door.
pub fn add_window(edit world: World, a: Id, b: Id) -> Id {
  window = add(edit world, "window", :between(a, b), Traits { kind: :transparent_door })
  world.set_closed(window, true)
  window
}

// The small world that the example tests start from.

import ../story { World }
import ../world/scene { Id, Place, Traits }

pub const hall = 0
pub const cellar = 1
pub const desk = 2
pub const glass_box = 3
pub const chest = 4
pub const brass_key = 5
pub const iron_key = 6
pub const lamp = 7
pub const cloak = 8
pub const ann = 9
pub const bob = 10

fn put(edit world: World, traits: Traits, place: Place) {
  id = world.add(traits)
  if place is not :offstage { world.move(id, place) }
}

// A name's last word is its noun, and the others are adjectives.
pub fn add(
  edit world: World,
  name: Str,
  place: Place = :inside(hall),
  traits: Traits = Traits { kind: :thing },
) -> Id {
  id = world.add(traits)
  match name.cut_last(' ') {
    (adjectives, some(noun)) => world.set_words(id, noun, adjectives)
    (_, none) => world.set_words(id, name, "")
  }

  if place is not :offstage { world.move(id, place) }
  id
}

pub fn house() -> World {
  var world = World()
  put(edit world, Traits { kind: :room }, :offstage)
  put(edit world, Traits { kind: :room }, :offstage)
  put(edit world, Traits { kind: :thing, is_supporter: true }, :inside(hall))
  put(edit world, Traits { kind: :transparent_container }, :on(desk))
  put(edit world, Traits { kind: :opaque_container, is_supporter: true }, :inside(hall))
  put(edit world, Traits { kind: :thing }, :inside(glass_box))
  put(edit world, Traits { kind: :thing }, :inside(chest))
  put(edit world, Traits { kind: :thing }, :on(desk))
  put(edit world, Traits { kind: :thing, is_wearable: true }, :on(chest))
  world.set_lit(hall, true)
  world.set_words(brass_key, "key", "brass")
  world.set_words(iron_key, "key", "iron")

  // The characters come last, so that they don't watch the house being built.
  put(edit world, Traits { kind: :character }, :inside(hall))
  put(edit world, Traits { kind: :character }, :inside(cellar))
  world
}

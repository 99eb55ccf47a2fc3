// Things that are hard to name, each in a world with nothing but a lit hall, a dark cellar and Ann.

import ../story { World }
import ../world/scene { Id, Place, Traits }

const hall = 0
const cellar = 1

fn bare_rooms() -> World {
  var world = World()
  _ = add(edit world, "hall", :offstage, Traits { kind: :room })
  _ = add(edit world, "cellar", :offstage, Traits { kind: :room })
  world.set_lit(hall, true)
  world
}

// A name's last word is its noun, and the others are adjectives.
fn add(
  edit world: World,
  name: Str,
  place: Place = :inside(hall),
  traits: Traits = Traits { kind: :thing },
) -> Id {
  id = world.add(traits)
  match name.cut_last(' ') {
    (adjectives, some(noun)) => world.set_words(id, noun, adjectives)
    (_, none) => world.set_words(id, name, "")
  }

  if place is not :offstage { world.move(id, place) }
  id
}

fn add_ann(edit world: World, place: Place = :inside(hall)) -> Id {
  add(edit world, "Ann", place, Traits { kind: :character })
}

test "the vitamin A pill is never taken for the B pill" {
  var world = bare_rooms()
  pill_a = add(edit world, "vitamin a pill")
  pill_b = add(edit world, "vitamin b pill")
  ann = add_ann(edit world)
  expect world.resolve(ann, each("vitamin a pill", "the A pill", "a a pill")) == :present(pill_a)
  expect world.resolve(ann, "a pill") == :which([pill_a, pill_b])
  expect world.resolve(ann, "a vitamin b pill") == :present(pill_b)

  world.move(pill_a, :inside(cellar))
  expect world.resolve(ann, "vitamin a pill") == :remembered(pill_a)
  expect world.resolve_answer(ann, [pill_a, pill_b], "vitamin a pill") == :remembered(pill_a)
  expect world.resolve(ann, " A pill") == :present(pill_b)
}

test "an 'a' within a phrase has to be one of the object's words, and a 'the' or an 'an' doesn't" {
  var world = bare_rooms()
  _ = add(edit world, "vitamin a pill", :inside(cellar))
  _ = add(edit world, "vitamin b pill")
  loaf = add(edit world, "half loaf")
  portrait = add(edit world, "of king portrait")
  ann = add_ann(edit world)
  expect world.resolve(ann, each("vitamin a pill", "half a loaf")) == :unknown
  expect world.resolve(ann, "a half loaf") == :present(loaf)
  expect world.resolve(ann, "half an loaf") == :present(loaf)
  expect world.resolve(ann, "a portrait of the king") == :present(portrait)

  world.set_words(loaf, "loaf", "half a")
  expect world.resolve(ann, "half a loaf") == :present(loaf)
}

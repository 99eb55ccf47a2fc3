// Landmarks, among a study, a hall and a garden that all give light.

import ../story { World }
import ../world/scene { Id, Place, Traits }
import ./house { add }

const study = 0
const hall = 1
const garden = 2

fn three_rooms() -> World {
  var world = World()
  for name in ["study", "hall", "garden"] {
    room = add(edit world, name, :offstage, Traits { kind: :room })
    world.set_lit(room, true)
  }

  world
}

fn add_table(edit world: World) -> Id {
  add(edit world, "table", :inside(hall), Traits { kind: :thing, is_supporter: true })
}

fn add_chest(edit world: World) -> Id {
  add(edit world, "chest", :inside(hall), Traits { kind: :opaque_container, is_supporter: true })
}

fn add_closed_chest(edit world: World) -> Id {
  chest = add_chest(edit world)
  world.set_closed(chest, true)
  chest
}

fn add_door_to(edit world: World, room: Id) -> Id {
  add(edit world, "door", :between(hall, room), Traits { kind: :opaque_door })
}

fn add_ann(edit world: World, place: Place = :inside(hall)) -> Id {
  add(edit world, "Ann", place, Traits { kind: :character })
}

test "a thing's landmark is what holds it, and a room has none" {
  var world = three_rooms()
  desk = add_table(edit world)
  jar = add(edit world, "jar", :on(desk), Traits { kind: :transparent_container })
  world.set_closed(jar, true)
  first = add(edit world, "key", :on(desk))
  second = add(edit world, "key", :inside(jar))
  third = add(edit world, "key", :inside(hall))
  ann = add_ann(edit world)

  expect world.resolve(ann, "key") == :which([first, second, third])
  expect world.landmark(ann, first) == desk and world.landmark(ann, second) == jar
  expect world.landmark(ann, third) == hall and world.landmark(ann, desk) == hall
  expect world.landmark(ann, hall) is none

  world.move(third, :carried_by(ann))
  expect world.landmark(ann, third) == ann
}

test "a door's landmark is the room that I'm not in, or the lower if I'm in neither" {
  var world = three_rooms()
  first = add_door_to(edit world, garden)
  second = add_door_to(edit world, study)
  ann = add_ann(edit world)

  expect world.resolve(ann, "door") == :which([first, second])
  expect world.landmark(ann, first) == garden and world.landmark(ann, second) == study
  expect world.resolve_answer(ann, [garden, study], "the study") == :present(study)

  world.move(ann, :offstage)
  expect world.landmark(ann, first) == garden and world.landmark(ann, second) == study
  world.move(ann, :inside(garden))
  expect world.landmark(ann, first) == hall and world.landmark(ann, second) == study
}

test "a door keeps its landmark once it's closed, and in the dark" {
  var world = three_rooms()
  first = add_door_to(edit world, garden)
  second = add_door_to(edit world, study)
  ann = add_ann(edit world)

  world.set_closed(first, true)
  world.set_closed(second, true)
  expect world.landmark(ann, first) == garden and world.landmark(ann, second) == study
  world.set_lit(hall, false)
  expect world.landmark(ann, first) == garden and world.landmark(ann, second) == study
}

test "a landmark stays until I perceive the thing somewhere else" {
  var world = three_rooms()
  desk = add_table(edit world)
  key = add(edit world, "key", :on(desk))
  chest = add_closed_chest(edit world)
  ann = add_ann(edit world)

  world.move(ann, :inside(garden))
  world.move(key, :inside(chest))
  expect world.landmark(ann, key) == desk
  world.move(ann, :inside(hall))
  expect world.recall(ann, key) == :missing_from(:on(desk)) and world.landmark(ann, key) == desk
  world.set_closed(chest, false)
  expect world.landmark(ann, key) == chest
}

test "a door that's gone keeps the landmark of where it was" {
  var world = three_rooms()
  door = add_door_to(edit world, garden)
  ann = add_ann(edit world)

  world.move(door, each(:between(study, garden), :offstage))
  expect world.recall(ann, door) == :missing_from(:between(hall, garden))
  expect world.landmark(ann, door) == garden
}

test "what's seen through a window has a landmark, and each side has its own for the window" {
  var world = three_rooms()
  door = add(edit world, "door", :between(hall, garden), Traits { kind: :transparent_door })
  world.set_closed(door, true)
  bob = add(edit world, "Bob", :inside(garden), Traits { kind: :character })
  hat = add(edit world, "hat", :worn_by(bob), Traits { kind: :thing, is_wearable: true })
  ann = add_ann(edit world)

  expect world.landmark(ann, hat) == bob and world.landmark(ann, bob) == garden
  expect world.landmark(ann, door) == garden and world.landmark(bob, door) == hall
}

test "a hidden thing has no landmark, and a bad id or asker is refused as it is by recall" {
  var world = three_rooms()
  chest = add_closed_chest(edit world)
  coin = add(edit world, "coin", :inside(chest))
  ann = add_ann(edit world)
  expect world.landmark(ann, coin) is none

  bad = each(99, -1, Int.min_value(), Int.max_value())
  expect world.landmark(ann, bad) fails :no_such_object
  expect world.landmark(bad, coin) fails :no_such_object
  expect world.landmark(chest, each(coin, bad)) fails :not_a_character
}

test "the room behind a door isn't its landmark until I've seen that room" {
  var world = three_rooms()
  far = each(study, garden)
  door = add_door_to(edit world, far)
  world.set_closed(door, true)
  ann = add_ann(edit world)
  expect world.has_seen(ann, door) and world.landmark(ann, door) is none

  world.set_closed(door, false)
  expect world.landmark(ann, door) == far
}

test "from a third room, a door's lower room is its landmark only if I've seen it" {
  var world = three_rooms()
  door = add_door_to(edit world, study)
  world.set_closed(door, true)
  ann = add_ann(edit world)

  world.move(ann, :inside(garden))
  expect world.landmark(ann, door) is none
  world.move(ann, :inside(study))
  world.move(ann, :inside(garden))
  expect world.landmark(ann, door) == study
}

test "what I've only felt around me is no landmark, though I am one for what I carry" {
  var world = three_rooms()
  chest = add_closed_chest(edit world)
  ann = add_ann(edit world, :inside(chest))
  coin = add(edit world, "coin", :carried_by(ann))
  expect world.recall(ann, ann) == :at(:inside(chest)) and world.landmark(ann, ann) is none
  expect not world.has_seen(ann, ann) and world.landmark(ann, coin) == ann

  world.set_lit(coin, true)
  expect world.landmark(ann, ann) == chest and world.landmark(ann, chest) is none
}

test "a door's landmark doesn't tell me where I've been carried in a shut chest" {
  var world = three_rooms()
  door = add_door_to(edit world, garden)
  chest = add_chest(edit world)
  ann = add_ann(edit world)

  world.move(ann, :inside(chest))
  world.set_closed(chest, true)
  expect world.landmark(ann, door) == garden
  world.move(chest, :inside(garden))
  expect world.landmark(ann, door) == garden and world.landmark(ann, chest) == hall
  world.set_closed(chest, false)
  expect world.landmark(ann, door) == hall

  world.set_closed(chest, true)
  world.move(chest, :inside(study))
  expect world.landmark(ann, door) == hall
  world.move(chest, :offstage)
  expect world.landmark(ann, door) == hall
}

test "in the dark, a door's landmark changes sides only once I'm directly inside the other room" {
  var world = three_rooms()
  door = add_door_to(edit world, garden)
  chest = add_chest(edit world)
  ann = add_ann(edit world)
  world.set_lit(hall, false)
  world.set_lit(garden, false)

  world.move(ann, :on(chest))
  world.move(chest, :inside(garden))
  expect world.landmark(ann, door) == garden
  world.move(ann, :inside(garden))
  expect world.landmark(ann, door) == hall
}

test "an unseen move brings out a withheld landmark if it lights that room for me" {
  var world = three_rooms()
  world.set_lit(study, false)
  world.set_lit(garden, false)
  door = add_door_to(edit world, study)
  world.set_closed(door, true)
  _ = add_door_to(edit world, garden)
  _ = add(edit world, "arch", :between(study, garden), Traits { kind: :opaque_door })
  ann = add_ann(edit world)

  world.move(ann, :inside(garden))
  world.move(door, :offstage)
  world.set_lit(door, true)
  expect world.landmark(ann, door) is none
  world.move(door, :between(study, hall))
  expect world.sight_barrier(ann, door) == :elsewhere and world.has_seen(ann, study)
  expect world.landmark(ann, door) == study
}

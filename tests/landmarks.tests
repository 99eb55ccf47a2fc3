// Which object `landmark` gives. Ann mostly looks at doors from the study, since the hall has a
// lower id than that room, and the garden has a higher one.

import ../world/scene { Traits }
import ./helpers {
  add, add_character, add_container, add_door, add_supporter, add_window, empty_rooms, garden, hall,
  study,
}

test "a thing's landmark is what holds it, and a room has none" {
  var world = empty_rooms()
  desk = add_supporter(edit world, "desk")
  jar = add(edit world, "jar", :on(desk), Traits { kind: :transparent_container })
  world.set_closed(jar, true)
  first = add(edit world, "key", :on(desk))
  second = add(edit world, "key", :inside(jar))
  third = add(edit world, "key", :inside(hall))
  ann = add_character(edit world, "Ann")

  expect world.resolve(ann, "key") == :which([first, second, third])
  expect world.landmark(ann, first) == desk and world.landmark(ann, second) == jar
  expect world.landmark(ann, third) == hall and world.landmark(ann, desk) == hall
  expect world.landmark(ann, hall) is none

  world.move(third, :carried_by(ann))
  expect world.landmark(ann, third) == ann
}

test "a door's landmark is the room that I'm not in, or the lower if I'm in neither" {
  var world = empty_rooms()
  first = add_door(edit world, "door", study, garden)
  second = add_door(edit world, "door", study, hall)
  ann = add_character(edit world, "Ann", :inside(study))

  expect world.resolve(ann, "door") == :which([first, second])
  expect world.landmark(ann, first) == garden and world.landmark(ann, second) == hall

  world.move(ann, :offstage)
  expect world.landmark(ann, first) == garden and world.landmark(ann, second) == hall
  world.move(ann, :inside(garden))
  expect world.landmark(ann, first) == study and world.landmark(ann, second) == hall
}

test "a door keeps its landmark once it's closed, and in the dark" {
  var world = empty_rooms()
  first = add_door(edit world, "door", study, garden)
  second = add_door(edit world, "door", study, hall)
  ann = add_character(edit world, "Ann", :inside(study))

  world.set_closed(first, true)
  world.set_closed(second, true)
  expect world.landmark(ann, first) == garden and world.landmark(ann, second) == hall
  world.set_lit(study, false)
  expect world.landmark(ann, first) == garden and world.landmark(ann, second) == hall
}

test "a landmark stays until I perceive the thing somewhere else" {
  var world = empty_rooms()
  desk = add_supporter(edit world, "desk")
  key = add(edit world, "key", :on(desk))
  chest = add_container(edit world, "chest", is_closed: true)
  ann = add_character(edit world, "Ann")

  world.move(ann, :inside(garden))
  world.move(key, :inside(chest))
  expect world.landmark(ann, key) == desk
  world.move(ann, :inside(hall))
  expect world.recall(ann, key) == :missing_from(:on(desk)) and world.landmark(ann, key) == desk
  world.set_closed(chest, false)
  expect world.landmark(ann, key) == chest
}

test "a door that's gone keeps the landmark of where it was" {
  var world = empty_rooms()
  door = add_door(edit world, "door", study, garden)
  ann = add_character(edit world, "Ann", :inside(study))

  world.move(door, each(:between(hall, garden), :offstage))
  expect world.recall(ann, door) == :missing_from(:between(study, garden))
  expect world.landmark(ann, door) == garden
}

test "what's seen through a window has a landmark, and each side has its own for the window" {
  var world = empty_rooms()
  window = add_window(edit world, hall, garden)
  bob = add_character(edit world, "Bob", :inside(garden))
  hat = add(edit world, "hat", :worn_by(bob), Traits { kind: :thing, is_wearable: true })
  ann = add_character(edit world, "Ann")

  expect world.landmark(ann, hat) == bob and world.landmark(ann, bob) == garden
  expect world.landmark(ann, window) == garden and world.landmark(bob, window) == hall
}

test "a hidden thing has no landmark, and a bad id or asker is refused as it is by recall" {
  var world = empty_rooms()
  chest = add_container(edit world, "chest", is_closed: true)
  coin = add(edit world, "coin", :inside(chest))
  ann = add_character(edit world, "Ann")
  expect world.landmark(ann, coin) is none

  bad = each(99, -1, Int.min_value(), Int.max_value())
  expect world.landmark(ann, bad) fails :no_such_object
  expect world.landmark(bad, coin) fails :no_such_object
  expect world.landmark(chest, each(coin, bad)) fails :not_a_character
}

test "the room behind a door isn't its landmark until I've seen that room" {
  var world = empty_rooms()
  far = each(hall, garden)
  door = add_door(edit world, "door", study, far, is_closed: true)
  ann = add_character(edit world, "Ann", :inside(study))
  expect world.has_seen(ann, door) and world.landmark(ann, door) is none

  world.set_closed(door, false)
  expect world.landmark(ann, door) == far
}

test "from a third room, a door's lower room is its landmark only if I've seen it" {
  var world = empty_rooms()
  door = add_door(edit world, "door", study, hall, is_closed: true)
  ann = add_character(edit world, "Ann", :inside(study))

  world.move(ann, :inside(garden))
  expect world.landmark(ann, door) is none
  world.move(ann, :inside(hall))
  world.move(ann, :inside(garden))
  expect world.landmark(ann, door) == hall
}

test "what I've only felt around me is no landmark, though I am one for what I carry" {
  var world = empty_rooms()
  chest = add_container(edit world, "chest", is_closed: true)
  ann = add_character(edit world, "Ann", :inside(chest))
  coin = add(edit world, "coin", :carried_by(ann))
  expect world.recall(ann, ann) == :at(:inside(chest)) and world.landmark(ann, ann) is none
  expect not world.has_seen(ann, ann) and world.landmark(ann, coin) == ann

  world.set_lit(coin, true)
  expect world.landmark(ann, ann) == chest and world.landmark(ann, chest) is none
}

test "a door's landmark doesn't tell me where I've been carried in a shut chest" {
  var world = empty_rooms()
  door = add_door(edit world, "door", study, garden)
  chest = add_container(edit world, "chest", :inside(study))
  ann = add_character(edit world, "Ann", :inside(study))

  world.move(ann, :inside(chest))
  world.set_closed(chest, true)
  expect world.landmark(ann, door) == garden
  world.move(chest, :inside(garden))
  expect world.landmark(ann, door) == garden and world.landmark(ann, chest) == study
  world.set_closed(chest, false)
  expect world.landmark(ann, door) == study

  world.set_closed(chest, true)
  world.move(chest, :inside(hall))
  expect world.landmark(ann, door) == study
  world.move(chest, :offstage)
  expect world.landmark(ann, door) == study
}

test "in the dark, a door's landmark changes sides only once I'm directly inside the other room" {
  var world = empty_rooms()
  door = add_door(edit world, "door", study, garden)
  chest = add_container(edit world, "chest", :inside(study))
  ann = add_character(edit world, "Ann", :inside(study))
  world.set_lit(study, false)
  world.set_lit(garden, false)

  world.move(ann, :on(chest))
  world.move(chest, :inside(garden))
  expect world.landmark(ann, door) == garden
  world.move(ann, :inside(garden))
  expect world.landmark(ann, door) == study
}

test "an unseen move brings out a withheld landmark if it lights that room for me" {
  var world = empty_rooms()
  world.set_lit(hall, false)
  world.set_lit(garden, false)
  door = add_door(edit world, "door", study, hall, is_closed: true)
  _ = add_door(edit world, "door", study, garden)
  _ = add_door(edit world, "arch", hall, garden)
  ann = add_character(edit world, "Ann", :inside(study))

  world.move(ann, :inside(garden))
  world.move(door, :offstage)
  world.set_lit(door, true)
  expect world.landmark(ann, door) is none
  world.move(door, :between(hall, study))
  expect world.sight_barrier(ann, door) == :elsewhere and world.has_seen(ann, hall)
  expect world.landmark(ann, door) == hall
}

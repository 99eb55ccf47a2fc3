// Where objects really are, and which moves are refused.

import ./helpers {
  ann, bob, brass_key, cellar, chest, cloak, desk, glass_box, hall, house, iron_key, lamp,
}

test "a moved object leaves its old place, and keeps its contents" {
  var world = house()
  world.move(glass_box, :carried_by(ann))
  expect world.objects_at(:on(desk)) == [lamp]
  expect world.objects_at(:carried_by(ann)) == [glass_box]
  expect world.place(brass_key) == :inside(glass_box)
}

test "in, on, carried and worn are different places" {
  var world = house()
  expect world.objects_at(:inside(chest)) == [iron_key]
  expect world.objects_at(:on(chest)) == [cloak]

  world.move(cloak, :worn_by(ann))
  world.move(lamp, :carried_by(ann))
  expect world.objects_at(:worn_by(ann)) == [cloak]
  expect world.objects_at(:carried_by(ann)) == [lamp]
}

test "rooms aren't listed as offstage" {
  var world = house()
  world.move(lamp, :offstage)
  expect world.objects_at(:offstage) == [lamp]
}

test "an impossible move is refused, with its reason" {
  var world = house()
  expect world.move(lamp, :inside(each(desk, ann))) fails :not_a_container
  expect world.move(lamp, :on(glass_box)) fails :not_a_supporter
  expect world.move(lamp, :carried_by(chest)) fails :not_a_character
  expect world.move(cloak, :worn_by(chest)) fails :not_a_character
  expect world.move(lamp, :worn_by(ann)) fails :not_wearable
  expect world.move(cellar, :inside(hall)) fails :room_cannot_move
  for id in hall..=bob { expect world.place(id) == house().place(id) }
}

test "nothing can hold itself, however indirectly" {
  var world = house()
  expect world.move(chest, :inside(chest)) fails :would_hold_itself
  expect world.move(desk, :inside(glass_box)) fails :would_hold_itself
  world.move(bob, :carried_by(ann))
  expect world.move(ann, :carried_by(bob)) fails :would_hold_itself
}

test "an id that was never given out is refused" {
  var world = house()
  id = each(-1, bob + 1, Int.min_value(), Int.max_value())
  expect world.move(id, :offstage) fails :no_such_object
  expect world.move(lamp, :inside(id)) fails :no_such_object
  expect world.place(id) fails :no_such_object
  expect world.traits(id) fails :no_such_object
  expect world.objects_at(:on(id)) fails :no_such_object
}

// What a character can touch within one room, and what stops them.

import ./helpers {
  ann, bob, brass_key, cellar, chest, cloak, desk, glass_box, hall, house, iron_key, lamp,
}

test "everything in the room is in reach while the containers are open" {
  expect house().reachable(ann)
    == [hall, desk, glass_box, chest, brass_key, iron_key, lamp, cloak, ann]
}

test "a closed glass box blocks reach until it's opened" {
  var world = house()
  world.set_closed(glass_box, true)
  expect world.is_closed(glass_box)
  expect world.reach_barrier(ann, brass_key) == :closed(glass_box)
  expect world.reach_barrier(ann, glass_box) == :clear
  expect not world.reachable(ann).has(brass_key)

  world.set_closed(glass_box, false)
  expect world.reach_barrier(ann, brass_key) == :clear
}

test "what's on top of a closed chest stays in reach" {
  var world = house()
  world.set_closed(chest, true)
  expect world.reach_barrier(ann, cloak) == :clear
}

test "someone who's shut in a chest reaches just the chest and its contents" {
  var world = house()
  world.move(ann, :inside(chest))
  world.set_closed(chest, true)
  expect world.reachable(ann) == [chest, iron_key, ann]
  expect world.reach_barrier(ann, each(cloak, hall)) == :closed(chest)
  expect world.reach_barrier(ann, each(chest, iron_key)) == :clear
}

test "a closed container can be touched from either side, but its other side is out of reach" {
  var world = house()
  expect world.reach_barrier_at(ann, each(:inside(chest), :on(chest))) == :clear
  world.set_closed(chest, true)
  world.set_lit(hall, each(true, false))
  expect world.reach_barrier_at(ann, :inside(chest)) == :closed(chest)
  expect world.reach_barrier_at(ann, :on(chest)) == :clear

  world.move(ann, :inside(chest))
  expect world.reach_barrier_at(ann, each(:on(chest), :inside(hall))) == :closed(chest)
  expect world.reach_barrier_at(ann, each(:inside(chest), :carried_by(ann))) == :clear
}

test "of several barriers, the one nearest the character is named" {
  var world = house()
  world.move(glass_box, :inside(chest))
  world.move(bob, :inside(glass_box))
  world.set_closed(glass_box, true)
  world.set_closed(chest, true)
  expect world.reach_barrier(ann, bob) == :closed(chest)
  expect world.reach_barrier(bob, each(ann, chest)) == :closed(glass_box)

  world.move(glass_box, :on(desk))
  world.move(ann, :inside(chest))
  expect world.reach_barrier(ann, bob) == :closed(chest)
}

test "other rooms are elsewhere" {
  world = house()
  expect world.room(each(bob, cellar)) == cellar and world.room(brass_key) == hall
  expect world.reach_barrier(ann, each(bob, cellar)) == :elsewhere
  expect world.reach_barrier_at(ann, each(:inside(cellar), :offstage)) == :elsewhere
}

test "offstage isn't a room" {
  var world = house()
  world.move(ann, :offstage)
  world.move(chest, :offstage)
  expect world.room(iron_key) is none
  expect world.reach_barrier(ann, each(chest, iron_key, ann)) == :elsewhere
  expect world.reachable(ann).is_empty()
}

test "only containers close, and only characters reach" {
  var world = house()
  expect world.set_closed(each(hall, desk, ann), true) fails :not_a_container
  expect world.reachable(desk) fails :not_a_character
  expect world.reach_barrier(desk, lamp) fails :not_a_character
  expect world.set_closed(-1, true) fails :no_such_object
  expect world.reach_barrier(ann, -1) fails :no_such_object
  expect world.reach_barrier_at(desk, :inside(hall)) fails :not_a_character
  expect world.reach_barrier_at(ann, :inside(-1)) fails :no_such_object
  expect world.reachable(-1) fails :no_such_object
}

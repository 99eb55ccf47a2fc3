// Answers that go by landmarks.

import random

import ../story { World }
import ../world/scene { Id, Kind, Place, Traits }
import ./helpers {
  add, add_character, add_container, add_door, empty_rooms, garden, hall, set_name, study,
}

test "an answer picks the shut door to the garden, and not the open one to the rose garden" {
  var world = empty_rooms()
  set_name(edit world, study, "rose garden")
  first = add_door(edit world, "door", hall, study)
  second = add_door(edit world, "door", hall, garden)
  ann = add_character(edit world, "Ann")
  world.set_closed(second, true)
  doors: List<Id> = [first, second]
  expect world.resolve(ann, "door") == :which(doors)

  for answer in ["the garden", "to the garden", "the door to the garden"] {
    expect world.resolve_answer(ann, doors, answer) == :present(second)
  }

  for answer in ["rose", "door"] {
    expect world.resolve_answer(ann, doors, answer) == :present(first)
  }

  for answer in ["in the garden", "door to", "garden door"] {
    expect world.resolve_answer(ann, doors, answer) == :unknown
  }

  set_name(edit world, garden, "herb garden")
  expect world.resolve_answer(ann, doors, "garden") == :which(doors)
}

test "asked 'the door to the garden or the door?', 'the door' is the one with no landmark" {
  var world = empty_rooms()
  first = add_door(edit world, "door", hall, garden)
  second = add_door(edit world, "door", hall, study)
  doors: List<Id> = [first, second]
  for door in doors { world.set_closed(door, true) }
  ann = add_character(edit world, "Ann")
  expect world.resolve(ann, "door") == :which(doors)
  expect world.resolve_answer(ann, doors, "the door") == :present(first)

  world.set_closed(first, false)
  expect world.resolve(ann, "door") == :which(doors)
  expect world.resolve_answer(ann, doors, "the door") == :present(second)
  expect world.resolve_answer(ann, doors, "garden") == :present(first)
  expect world.resolve_answer(ann, doors, each("study", "the door to the study")) == :unknown
}

test "a link tells the key on the chest from those in it, by where I last perceived them" {
  var world = empty_rooms()
  chest = add_container(edit world, "chest")
  first = add(edit world, "key", :on(chest))
  second = add(edit world, "key", :inside(chest))
  third = add(edit world, "key", :inside(chest))
  ann = add_character(edit world, "Ann")
  keys: List<Id> = [first, second, third]
  expect world.resolve(ann, "key") == :which(keys)
  expect world.resolve_answer(ann, keys, "chest") == :which(keys)
  expect world.resolve_answer(ann, keys, "on the chest") == :present(first)
  expect world.resolve_answer(ann, keys, "the key in the chest") == :present(second)

  world.move(ann, :inside(study))
  world.move(second, :inside(garden))
  expect world.resolve(ann, "key") == :which(keys)
  expect world.resolve_answer(ann, keys, "in the chest") == :remembered(second)
  expect world.resolve_answer(ann, keys, "garden") == :unknown
}

test "a choice's own words come first, even if it's another's landmark" {
  var world = empty_rooms()
  plain = add_container(edit world, "box")
  red = add_container(edit world, "red box")
  inner = add_container(edit world, "box", :inside(red))
  ann = add_character(edit world, "Ann")
  boxes: List<Id> = [plain, red, inner]
  expect world.resolve(ann, "box") == :which(boxes)
  expect world.resolve_answer(ann, boxes, "red box") == :present(red)
  expect world.resolve_answer(ann, boxes, "the red box in the hall") == :present(red)
  expect world.resolve_answer(ann, boxes, "the box in the hall") == :present(plain)
  expect world.resolve_answer(ann, boxes, "the box in the red box") == :present(inner)
}

test "a link has to be said whole and in its place, though case and articles don't count" {
  var world = empty_rooms()
  bob = add_character(edit world, "old Bob")
  hat = Traits { kind: :thing, is_wearable: true }
  carried = add(edit world, "felt hat", :carried_by(bob), hat)
  worn = add(edit world, "felt hat", :worn_by(bob), hat)
  ann = add_character(edit world, "Ann")
  hats: List<Id> = [carried, worn]
  expect world.resolve_answer(ann, hats, "carried by Bob") == :present(carried)
  expect world.resolve_answer(ann, hats, "A hat felt WORN By the Bob old") == :present(worn)
  for answer in [
    "", "by Bob", "worn Bob", "by worn Bob", "worn by", "Bob worn by hat", "worn by a Bob",
  ] {
    expect world.resolve_answer(ann, hats, answer) == :unknown
  }
}

test "a landmark doesn't pick what I've only felt, or prefer what's present" {
  var world = empty_rooms()
  ann = add_character(edit world, "Ann")
  lost = add(edit world, "gold coin", :carried_by(ann))
  kept = add(edit world, "silver coin", :carried_by(ann))
  world.set_lit(hall, false)
  world.move(lost, :inside(garden))
  felt = add(edit world, "coin", :carried_by(ann))
  expect world.resolve_answer(ann, [felt, kept, lost, kept], "Ann") == :which([lost, kept])
  expect world.resolve_answer(ann, [felt, lost], "carried by Ann") == :remembered(lost)
  expect world.resolve_answer(ann, [felt], "carried by Ann") == :unknown
}

test "a name may contain a link, but then its own words can hide another choice's landmark" {
  var world = empty_rooms()
  box = add_container(edit world, "box")
  jack = add(edit world, "jack", :inside(box))
  toy = add(edit world, "jack in box")
  ann = add_character(edit world, "Ann")
  expect world.resolve_answer(ann, [jack, toy], "the jack in the box in the hall") == :present(toy)
  expect world.resolve_answer(ann, [jack, toy], "the jack in the box") == :present(toy)
}

// There are few words, so that one name is often part of another. "Worn" is only half of a link.
const few_words: List<Text> = ["rose", "box", "worn"]

fn draw_name(edit rng: random.Rng) -> Text {
  (few_words.filter(_ => rng.below(4) == 0) + [few_words[rng.below(few_words.size)]]).join(" ")
}

fn draw_place(edit rng: random.Rng, object_count: Int) -> Place {
  holder = rng.below(object_count)
  match rng.below(8) {
    0 => :inside(holder)
    1 => :on(holder)
    2 => :carried_by(holder)
    3 => :worn_by(holder)
    4 | 5 => :between(rng.below(4), rng.below(4))
    else => :inside(rng.below(4))
  }
}

// Gives a choice as a question would, with each name's words in a fixed order.
fn describe(world: World, names: [Text], character: Id, id: Id) -> Text {
  landmark = world.landmark(character, id) else return with_article(names[id])
  :at(place) | :missing_from(place) = world.recall(character, id) else panic("it has no place")
  link = match place {
    :offstage => panic("it was perceived offstage")
    :inside(_) => "in"
    :on(_) => "on"
    :carried_by(_) => "carried by"
    :worn_by(_) => "worn by"
    :between(_, _) => "to"
  }

  "{with_article(names[id])} {link} {with_article(names[landmark])}"
}

fn with_article(name: Str) -> Text {
  "the " + few_words.filter(word => name.contains(word)).join(" ")
}

test "in drawn worlds, repeating a choice picks it or one that reads the same" {
  var rng = random.new(each(0..60)), world = World(), names = List<Text>()
  kinds = List.filled(4, Kind.room)
    + List.filled_by(12, _ => Kind.all[rng.below(Kind.all.size)])
    + [Kind.character]
  for id, kind in kinds {
    names.push(draw_name(edit rng))
    _ = add(edit world, names[id], :offstage, Traits {
      kind,
      is_supporter: true,
      is_wearable: true,
    })
  }

  ann = kinds.size - 1
  for _ in 0..150 {
    id = rng.below(kinds.size)
    match rng.below(6) {
      0 => world.set_closed(id, rng.below(3) > 0)
      1 => world.set_lit(id, rng.below(3) > 0)
      else => world.move(id, draw_place(edit rng, kinds.size))
    } catch _ {
      continue
    }

    for phrase in few_words {
      :which(choices) = world.resolve(ann, phrase) else continue
      for wanted in choices {
        offer = describe(world, names, ann, wanted)
        meaning = world.resolve_answer(ann, choices, offer)
        expect meaning is :present(picked) | :remembered(picked)
          and describe(world, names, ann, picked) == offer
      }
    }
  }
}

// What `resolve_answer` makes of the answer to a question.

import ../story { World }
import ../world/phrases { Meaning }
import ../world/scene { Id, Traits }
import ./helpers {
  add, add_character, add_container, add_door, add_window, cellar, empty_rooms, garden, hall,
  set_name, study,
}

// Has a character answer the question that their phrase raises.
fn answer(world: World, character: Id, phrase: Str, reply: Str) -> Meaning {
  :which(choices) = world.resolve(character, phrase) else panic("the phrase raises no question")
  world.resolve_answer(character, choices, reply)
}

// ---- By the choices' own words ----

test "an answer about locker A never means locker B" {
  var world = empty_rooms()
  ann = add_character(edit world, "Ann")
  red_a = add(edit world, "red A locker")
  _ = add(edit world, "blue A locker")
  _ = add(edit world, "red green B locker")
  expect answer(world, ann, "locker a", "red") == :present(red_a)
  expect answer(world, ann, "locker a", "green") == :unknown
}

test "an answer means what was offered, even if something else has that word as its noun" {
  var world = empty_rooms()
  ann = add_character(edit world, "Ann")
  brass_key = add(edit world, "brass key")
  key_ring = add(edit world, "brass key ring")
  _ = add(edit world, "brass bell")
  world.move(brass_key, :offstage)
  expect answer(world, ann, "brass", "key") == :present(key_ring)
}

test "an answer may have articles, be an article, or leave a smaller question" {
  var world = empty_rooms()
  ann = add_character(edit world, "Ann")
  _ = add(edit world, "brass key")
  red_a = add(edit world, "red A locker")
  red_b = add(edit world, "red B locker")
  blue_b = add(edit world, "blue B locker")
  expect answer(world, ann, "locker", each("the blue", "a blue locker")) == :present(blue_b)
  expect answer(world, ann, "locker", "a") == :present(red_a)
  expect answer(world, ann, "locker", "red") == :which([red_a, red_b])
  expect answer(world, ann, "locker", each("", "brass key")) == :unknown
}

test "choices may come in any order, and one that's hidden is still never offered" {
  var world = empty_rooms()
  ann = add_character(edit world, "Ann")
  brass_key = add(edit world, "brass key")
  iron_key = add(edit world, "iron key")
  gold_key = add(edit world, "gold key", :inside(cellar))
  choices = [gold_key, iron_key, brass_key, iron_key]
  expect world.resolve_answer(ann, choices, "key") == :which([brass_key, iron_key])
  expect world.resolve_answer(ann, choices, "gold") == :unknown
  expect world.resolve_answer(ann, [], "key") == :unknown
}

test "an answer picks a plain key from among keys with more words" {
  var world = empty_rooms()
  brass = add(edit world, "brass key")
  plain = add(edit world, "key")
  iron = add(edit world, "iron key")
  world.set_words(brass, "key latchkey", "brass")
  world.set_words(plain, "key latchkey", "")
  world.set_words(iron, "key latchkey", "iron")
  ann = add_character(edit world, "Ann")
  keys: List<Id> = [brass, plain, iron]
  expect world.resolve(ann, "key") == :which(keys)
  expect world.resolve_answer(ann, keys, "the key") == :present(plain)
  expect world.resolve_answer(ann, keys, "brass") == :present(brass)
  expect world.resolve_answer(ann, [brass, iron], "key") == :which([brass, iron])

  world.move(ann, :inside(cellar))
  expect world.resolve_answer(ann, keys, "key") == :remembered(plain)
}

test "an answer picks the first of two identical coins, unless only the other is present" {
  var world = empty_rooms()
  silver = add(edit world, "silver coin")
  gold = add(edit world, "gold coin")
  twin = add(edit world, "gold coin")
  ann = add_character(edit world, "Ann")
  coins = [twin, gold, silver]
  expect world.resolve(ann, "gold coin") == :which([gold, twin])
  expect world.resolve_answer(ann, coins, "gold") == :present(gold)
  expect world.resolve_answer(ann, coins, "coin") == :which([silver, gold, twin])
  expect world.resolve_answer(ann, [twin, silver], "gold") == :present(twin)

  world.move(gold, :inside(cellar))
  expect world.resolve_answer(ann, coins, "gold") == :present(twin)
}

test "the plainest choice goes by which words it has, and not their kind, order, case or number" {
  var world = empty_rooms()
  fancy = add(edit world, "old brass key")
  plain = add(edit world, "key KEY Key Brass")
  twin = add(edit world, "brass key")
  iron = add(edit world, "big old iron key")
  ann = add_character(edit world, "Ann")
  expect world.resolve_answer(ann, [fancy, plain, twin], "brass key") == :present(plain)
  expect world.resolve_answer(ann, [fancy, twin, iron], "key") == :which([fancy, twin, iron])
}

test "an answer doesn't pick a plain key that's hidden, or one of two coins that are only felt" {
  var world = empty_rooms()
  plain = add(edit world, "key", :inside(cellar))
  brass = add(edit world, "brass key")
  iron = add(edit world, "iron key")
  ann = add_character(edit world, "Ann")
  expect world.resolve_answer(ann, [plain, brass, iron], "key") == :which([brass, iron])

  world.move(ann, :inside(cellar))
  coin = add(edit world, "coin", :carried_by(ann))
  twin = add(edit world, "coin", :carried_by(ann))
  expect world.resolve_answer(ann, [coin, twin], "coin") == :indistinct
}

test "an 'a' within an answer counts, even if only another choice is present" {
  var world = empty_rooms()
  pill_a = add(edit world, "vitamin a pill")
  pill_b = add(edit world, "vitamin b pill")
  ann = add_character(edit world, "Ann")
  world.move(pill_a, :inside(cellar))
  expect world.resolve_answer(ann, [pill_a, pill_b], "vitamin a pill") == :remembered(pill_a)
}

test "a name that begins with 'An' loses that word, unless it's said last" {
  var world = empty_rooms()
  an = add_character(edit world, "An Nguyen")
  binh = add_character(edit world, "Binh Nguyen")
  ann = add_character(edit world, "Ann")
  expect world.resolve(ann, "An Nguyen") == :which([an, binh])
  expect answer(world, ann, "An Nguyen", "An Nguyen") == :which([an, binh])
  expect answer(world, ann, "An Nguyen", each("An", "Nguyen An")) == :present(an)

  world.move(an, :inside(study))
  expect world.resolve(ann, "An Nguyen") == :present(binh)
}

test "an answer prefers a choice in my own room to one that I see through a window" {
  var world = empty_rooms()
  _ = add_window(edit world, hall, garden)
  brass = add(edit world, "brass key")
  iron = add(edit world, "iron key", :inside(garden))
  ann = add_character(edit world, "Ann")
  expect world.resolve_answer(ann, [brass, iron], "key") == :present(brass)
}

test "an answer can pick a room that I see through a door" {
  var world = empty_rooms()
  _ = add_door(edit world, "door", study, garden)
  _ = add_door(edit world, "door", study, hall)
  ann = add_character(edit world, "Ann", :inside(study))
  expect world.resolve_answer(ann, [garden, hall], "the hall") == :present(hall)
}

test "an answer can pick the dark coffin that I only feel around me" {
  var world = empty_rooms()
  coffin = add_container(edit world, "coffin", is_closed: true)
  ann = add_character(edit world, "Ann", :inside(coffin))
  expect world.resolve_answer(ann, [coffin], "coffin") == :present(coffin)
}

test "an answer with bad text or bad ids is refused" {
  var world = empty_rooms()
  key = add(edit world, "key")
  ann = add_character(edit world, "Ann")
  expect world.resolve_answer(ann, [key], [0xff]) fails :not_utf8
  expect world.resolve_answer(ann, [key, -1], "key") fails :no_such_object
  expect world.resolve_answer(key, [key], "key") fails :not_a_character
}

// ---- By their landmarks ----

test "an answer picks the shut door to the garden, and not the open one to the rose garden" {
  var world = empty_rooms()
  set_name(edit world, study, "rose garden")
  first = add_door(edit world, "door", hall, study)
  second = add_door(edit world, "door", hall, garden)
  ann = add_character(edit world, "Ann")
  world.set_closed(second, true)
  doors: List<Id> = [first, second]
  expect world.resolve(ann, "door") == :which(doors)

  for answer in ["the garden", "to the garden", "the door to the garden"] {
    expect world.resolve_answer(ann, doors, answer) == :present(second)
  }

  for answer in ["rose", "door"] {
    expect world.resolve_answer(ann, doors, answer) == :present(first)
  }

  for answer in ["in the garden", "door to", "garden door"] {
    expect world.resolve_answer(ann, doors, answer) == :unknown
  }

  set_name(edit world, garden, "herb garden")
  expect world.resolve_answer(ann, doors, "garden") == :which(doors)
}

test "asked 'the door to the garden or the door?', 'the door' is the one with no landmark" {
  var world = empty_rooms()
  first = add_door(edit world, "door", hall, garden)
  second = add_door(edit world, "door", hall, study)
  doors: List<Id> = [first, second]
  for door in doors { world.set_closed(door, true) }
  ann = add_character(edit world, "Ann")
  expect world.resolve(ann, "door") == :which(doors)
  expect world.resolve_answer(ann, doors, "the door") == :present(first)

  world.set_closed(first, false)
  expect world.resolve(ann, "door") == :which(doors)
  expect world.resolve_answer(ann, doors, "the door") == :present(second)
  expect world.resolve_answer(ann, doors, "garden") == :present(first)
  expect world.resolve_answer(ann, doors, each("study", "the door to the study")) == :unknown
}

test "a link tells the key on the chest from those in it, by where I last perceived them" {
  var world = empty_rooms()
  chest = add_container(edit world, "chest")
  first = add(edit world, "key", :on(chest))
  second = add(edit world, "key", :inside(chest))
  third = add(edit world, "key", :inside(chest))
  ann = add_character(edit world, "Ann")
  keys: List<Id> = [first, second, third]
  expect world.resolve(ann, "key") == :which(keys)
  expect world.resolve_answer(ann, keys, "chest") == :which(keys)
  expect world.resolve_answer(ann, keys, "on the chest") == :present(first)
  expect world.resolve_answer(ann, keys, "the key in the chest") == :present(second)

  world.move(ann, :inside(study))
  world.move(second, :inside(garden))
  expect world.resolve(ann, "key") == :which(keys)
  expect world.resolve_answer(ann, keys, "in the chest") == :remembered(second)
  expect world.resolve_answer(ann, keys, "garden") == :unknown
}

test "a choice's own words come first, even if it's another's landmark" {
  var world = empty_rooms()
  plain = add_container(edit world, "box")
  red = add_container(edit world, "red box")
  inner = add_container(edit world, "box", :inside(red))
  ann = add_character(edit world, "Ann")
  boxes: List<Id> = [plain, red, inner]
  expect world.resolve(ann, "box") == :which(boxes)
  expect world.resolve_answer(ann, boxes, "red box") == :present(red)
  expect world.resolve_answer(ann, boxes, "the red box in the hall") == :present(red)
  expect world.resolve_answer(ann, boxes, "the box in the hall") == :present(plain)
  expect world.resolve_answer(ann, boxes, "the box in the red box") == :present(inner)
}

test "a link has to be said whole and in its place, though case and articles don't count" {
  var world = empty_rooms()
  bob = add_character(edit world, "old Bob")
  hat = Traits { kind: :thing, is_wearable: true }
  carried = add(edit world, "felt hat", :carried_by(bob), hat)
  worn = add(edit world, "felt hat", :worn_by(bob), hat)
  ann = add_character(edit world, "Ann")
  hats: List<Id> = [carried, worn]
  expect world.resolve_answer(ann, hats, "carried by Bob") == :present(carried)
  expect world.resolve_answer(ann, hats, "A hat felt WORN By the Bob old") == :present(worn)
  for answer in [
    "", "by Bob", "worn Bob", "by worn Bob", "worn by", "Bob worn by hat", "worn by a Bob",
  ] {
    expect world.resolve_answer(ann, hats, answer) == :unknown
  }
}

test "a landmark doesn't pick what I've only felt, or prefer what's present" {
  var world = empty_rooms()
  ann = add_character(edit world, "Ann")
  lost = add(edit world, "gold coin", :carried_by(ann))
  kept = add(edit world, "silver coin", :carried_by(ann))
  world.set_lit(hall, false)
  world.move(lost, :inside(garden))
  felt = add(edit world, "coin", :carried_by(ann))
  expect world.resolve_answer(ann, [felt, kept, lost, kept], "Ann") == :which([lost, kept])
  expect world.resolve_answer(ann, [felt, lost], "carried by Ann") == :remembered(lost)
  expect world.resolve_answer(ann, [felt], "carried by Ann") == :unknown
}

test "a name may contain a link, but then its own words can hide another choice's landmark" {
  var world = empty_rooms()
  box = add_container(edit world, "box")
  jack = add(edit world, "jack", :inside(box))
  toy = add(edit world, "jack in box")
  ann = add_character(edit world, "Ann")
  expect world.resolve_answer(ann, [jack, toy], "the jack in the box in the hall") == :present(toy)
  expect world.resolve_answer(ann, [jack, toy], "the jack in the box") == :present(toy)
}

test "each character's answer goes by the landmarks that they remember" {
  var world = empty_rooms()
  chest = add_container(edit world, "chest")
  first = add(edit world, "key")
  second = add(edit world, "key", :inside(chest))
  bob = add_character(edit world, "Bob")
  ann = add_character(edit world, "Ann")
  world.move(ann, :inside(study))
  world.move(second, :carried_by(bob))

  expect world.resolve(each(ann, bob), "key") == :which([first, second])
  expect answer(world, ann, "key", "in the chest") == :remembered(second)
  expect answer(world, bob, "key", "in the chest") == :unknown
  expect answer(world, ann, "key", "carried by Bob") == :unknown
  expect answer(world, bob, "key", "carried by Bob") == :present(second)
}

test "a room's name picks its door only once I've seen that room" {
  var world = empty_rooms()
  first = add_door(edit world, "door", hall, study, is_closed: true)
  second = add_door(edit world, "door", hall, garden)
  ann = add_character(edit world, "Ann")
  set_name(edit world, study, "garden")
  expect world.resolve(ann, "door") == :which([first, second])
  expect answer(world, ann, "door", "garden") == :present(second)

  world.set_closed(first, false)
  expect answer(world, ann, "door", "garden") == :present(first)
}

test "an article in a landmark's name counts only if it's said last" {
  var world = empty_rooms()
  first = add_door(edit world, "door", hall, study)
  second = add_door(edit world, "door", hall, garden)
  ann = add_character(edit world, "Ann")
  set_name(edit world, study, "The Garden")
  expect world.resolve(ann, "door") == :which([first, second])
  expect answer(world, ann, "door", "the door to The Garden") == :present(second)
  expect answer(world, ann, "door", "Garden The") == :present(first)
}

test "an apple that I've eaten is still offered as carried by me, unless the engine leaves it out" {
  var world = empty_rooms()
  eaten = add(edit world, "apple")
  whole = add(edit world, "apple")
  ann = add_character(edit world, "Ann")
  world.move(eaten, :carried_by(ann))
  world.move(eaten, :offstage)
  world.move(ann, :inside(study))

  expect world.resolve(ann, "apple") == :which([eaten, whole])
  expect world.recall(ann, eaten) == :missing_from(:carried_by(ann))
  expect world.landmark(ann, eaten) == ann
  expect answer(world, ann, "apple", "apple") == :remembered(eaten)
  expect answer(world, ann, "apple", "in the hall") == :remembered(whole)
  expect world.resolve_answer(ann, [whole], "apple") == :remembered(whole)
}

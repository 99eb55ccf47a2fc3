import random

import ../story { World }
import ../world/phrases { Meaning }
import ../world/scene { Id, Place }
import ./helpers { add, ann, bob, brass_key, cellar, chest, desk, glass_box, house, iron_key }

// Has Ann answer the question that a phrase raises.
fn answer(world: World, phrase: Str, reply: Str) -> Meaning {
  :which(choices) = world.resolve(ann, phrase) else panic("the phrase raises no question")
  world.resolve_answer(ann, choices, reply)
}

test "every word has to fit, apart from articles, in any order or case" {
  world = house()
  phrase = each("brass key", "  The BRASS\tKey\n", "key brass", "brass", "a brass the key")
  expect world.resolve(ann, phrase) == :present(brass_key)
  expect world.resolve(ann, each("brass iron key", "bras", "the", " ", "")) == :unknown
  expect world.resolve(ann, "the brass a key") == :unknown
}

test "a phrase that fits two things asks which, even if one is behind glass" {
  var world = house()
  world.set_closed(glass_box, true)
  expect world.resolve(ann, "key") == :which([brass_key, iron_key])
}

test "a hidden object makes no difference until it's seen" {
  var world = house()
  world.set_closed(chest, true)
  gold_key = add(edit world, "gold key", :inside(chest))
  expect world.resolve(ann, "gold key") == :unknown
  world.move(ann, :inside(cellar))
  expect world.resolve(ann, "key") == :which([brass_key, iron_key])

  world.set_closed(chest, false)
  world.move(ann, :on(chest))
  expect world.resolve(ann, "key") == :which([brass_key, iron_key, gold_key])
}

test "a hidden object makes no difference to a phrase of several words that fits known ones" {
  var world = house()
  world.set_closed(chest, true)
  spare_key = add(edit world, "brass key", :on(desk))
  hiding_place: Place = each(:inside(chest), :inside(cellar), :carried_by(bob), :offstage)
  hidden = add(edit world, "key", hiding_place)
  world.set_words(hidden, each("key", "iron key brass"), "brass iron")

  expect world.resolve(ann, "brass key") == :which([brass_key, spare_key])
  expect world.resolve(ann, "iron key") == :remembered(iron_key)
  expect world.resolve(ann, "brass iron key") == :unknown
}

test "what's present wins over what's remembered" {
  var world = house()
  world.set_closed(chest, true)
  expect world.resolve(ann, "key") == :present(brass_key)
  expect world.resolve(ann, "iron key") == :remembered(iron_key)
}

test "a noun wins over an adjective, even from memory" {
  var world = house()
  flatiron = add(edit world, "flatiron", :on(desk))
  world.set_words(flatiron, "iron flatiron", "")
  expect world.resolve(ann, "iron") == :present(flatiron)
  world.move(flatiron, :offstage)
  expect world.resolve(ann, "iron") == :remembered(flatiron)
}

test "one noun among several words wins over adjectives alone, and a second counts for no more" {
  var world = house()
  _ = add(edit world, "brass key ring", :on(desk))
  expect world.resolve(ann, "brass key") == :present(brass_key)

  trophy = add(edit world, "trophy", :on(desk))
  world.set_words(trophy, "brass key", "")
  expect world.resolve(ann, "brass key") == :which([brass_key, trophy])
}

test "something that's only been felt can be named, but is never offered" {
  var world = house()
  world.move(brass_key, :carried_by(bob))
  expect world.resolve(bob, "key") == :present(brass_key)
  world.move(iron_key, :carried_by(bob))
  expect world.resolve(bob, "key") == :indistinct
  expect world.resolve(bob, "iron key") == :present(iron_key)

  world.move(ann, :inside(cellar))
  _ = add(edit world, "gold key", :carried_by(ann))
  world.move(brass_key, :carried_by(ann))
  expect world.resolve(ann, "key") == :present(brass_key)
  world.move(iron_key, :carried_by(ann))
  expect world.resolve(ann, "key") == :which([brass_key, iron_key])
  expect world.resolve(bob, "key") == :unknown
}

test "a last word isn't taken for an article" {
  var world = house()
  locker_a = add(edit world, "A locker", :on(desk))
  locker_b = add(edit world, "B locker", :on(desk))
  expect world.resolve(ann, "locker a") == :present(locker_a)
  expect world.resolve(ann, "a locker") == :which([locker_a, locker_b])
}

test "an answer about locker A never means locker B" {
  var world = house()
  red_a = add(edit world, "red A locker", :on(desk))
  _ = add(edit world, "blue A locker", :on(desk))
  _ = add(edit world, "red green B locker", :on(desk))
  expect answer(world, "locker a", "red") == :present(red_a)
  expect answer(world, "locker a", "green") == :unknown
}

test "an answer means what was offered, even if something else has that word as its noun" {
  var world = house()
  key_ring = add(edit world, "brass key ring", :on(desk))
  _ = add(edit world, "brass bell", :on(desk))
  world.move(brass_key, :offstage)
  expect answer(world, "brass", "key") == :present(key_ring)
}

test "an answer may have articles, be an article, or leave a smaller question" {
  var world = house()
  red_a = add(edit world, "red A locker", :on(desk))
  red_b = add(edit world, "red B locker", :on(desk))
  blue_b = add(edit world, "blue B locker", :on(desk))
  expect answer(world, "locker", each("the blue", "a blue locker")) == :present(blue_b)
  expect answer(world, "locker", "a") == :present(red_a)
  expect answer(world, "locker", "red") == :which([red_a, red_b])
  expect answer(world, "locker", each("", "brass key")) == :unknown
}

test "choices may come in any order, and one that's hidden is still never offered" {
  var world = house()
  gold_key = add(edit world, "gold key", :inside(cellar))
  choices = [gold_key, iron_key, brass_key, iron_key]
  expect world.resolve_answer(ann, choices, "key") == :which([brass_key, iron_key])
  expect world.resolve_answer(ann, choices, "gold") == :unknown
  expect world.resolve_answer(ann, [], "key") == :unknown
}

const few_words: List<Text> = ["ring", "bell", "red", "a"]

fn draw_words(edit rng: random.Rng) -> List<Text> { few_words.filter(_ => rng.below(3) == 0) }

test "an answer only means what was offered, and picks any choice that it alone fits" {
  var rng = random.new(each(0..200)), world = house(), words_of = Map<Id, List<Text>>()
  for _ in 0..6 {
    nouns = draw_words(edit rng)
    adjectives = draw_words(edit rng)
    id = add(edit world, "", :on(desk))
    world.set_words(id, nouns.join(" "), adjectives.join(" "))
    words_of[id] = nouns + adjectives
    if rng.below(3) == 0 { world.move(id, :offstage) }
  }

  for phrase in ["ring", "red", "a", "ring a", "a red bell"] {
    :which(choices) = world.resolve(ann, phrase) else continue
    for reply in few_words {
      meant: List<Id> = match answer(world, phrase, reply) {
        :unknown | :indistinct => []
        :present(id) | :remembered(id) => [id]
        :which(ids) => ids
      }

      fitting = choices.filter(id => words_of[id].has(reply))
      expect meant.all(id => fitting.has(id))
      expect meant.is_empty() == fitting.is_empty()
    }
  }
}

test "each choice that has a noun, or one with the same words, is picked by saying them all" {
  var rng = random.new(each(0..200)), world = house(), words_of = Map<Id, Set<Text>>()
  for _ in 0..6 {
    nouns = draw_words(edit rng) + [few_words[rng.below(few_words.size)]]
    adjectives = draw_words(edit rng)
    id = add(edit world, "", :on(desk))
    world.set_words(id, nouns.join(" "), adjectives.join(" "))
    words_of[id] = Set.of(adjectives + nouns)
    if rng.below(3) == 0 { world.move(id, :offstage) }
  }

  for phrase in few_words {
    :which(choices) = world.resolve(ann, phrase) else continue
    for wanted in choices {
      // With "the" in front, an "a" is never skipped.
      meaning = world.resolve_answer(ann, choices, "the " + words_of[wanted].keys().join(" "))
      expect meaning is :present(id) | :remembered(id) and words_of[id] == words_of[wanted]
    }
  }
}

test "words are split at any whitespace, and at nothing else" {
  var world = house()
  world.set_words(brass_key, "\tkey\u{a0}latch-key ", "jo's\nbrass")
  phrase = each("jo's\u{a0}key", "an\u{2003}Jo's\r\nlatch-key")
  expect world.resolve(ann, phrase) == :present(brass_key)
  expect world.resolve(ann, each("latch", "jo", "brass key.", "brass,key")) == :unknown
}

test "new words replace the old, and accents match however they're typed" {
  var world = house()
  world.set_words(brass_key, "CLÉ", "")
  expect world.resolve(ann, each("clé", "cle\u{301}")) == :present(brass_key)
  expect world.resolve(ann, each("brass", "cle")) == :unknown
}

test "bad text and bad ids are refused" {
  var world = house()
  expect world.resolve(ann, [0xff]) fails :not_utf8
  expect world.set_words(brass_key, "spoon", [0xff]) fails :not_utf8
  expect world.set_words(-1, "spoon", "") fails :no_such_object
  expect world.resolve(desk, "key") fails :not_a_character
  expect world.resolve_answer(ann, [brass_key], [0xff]) fails :not_utf8
  expect world.resolve_answer(ann, [brass_key, -1], "key") fails :no_such_object
  expect world.resolve_answer(desk, [brass_key], "key") fails :not_a_character
  expect world.resolve(ann, "brass key") == :present(brass_key)
  expect world.resolve(ann, "spoon") == :unknown
}

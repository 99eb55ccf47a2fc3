// Rules that every answer keeps, tried on objects and worlds that are drawn at random. Examples of
// answers go in answers.tests.

import random

import ../story { World }
import ../world/scene { Id, Kind, Place, Traits }
import ./helpers { add, ann, desk, house }

// There are few words, so that one object's are often among another's. "A" is also an article.
const few_words: List<Text> = ["ring", "bell", "red", "a"]

fn draw_words(edit rng: random.Rng) -> List<Text> { few_words.filter(_ => rng.below(3) == 0) }

test "an answer only means what was offered, and picks any choice that it alone fits" {
  var rng = random.new(each(0..200)), world = house(), words_of = Map<Id, List<Text>>()
  for _ in 0..6 {
    nouns = draw_words(edit rng)
    adjectives = draw_words(edit rng)
    id = add(edit world, "", :on(desk))
    world.set_words(id, nouns.join(" "), adjectives.join(" "))
    words_of[id] = nouns + adjectives
    if rng.below(3) == 0 { world.move(id, :offstage) }
  }

  for phrase in ["ring", "red", "a", "ring a", "a red bell"] {
    :which(choices) = world.resolve(ann, phrase) else continue
    for reply in few_words {
      meant: List<Id> = match world.resolve_answer(ann, choices, reply) {
        :unknown | :indistinct => []
        :present(id) | :remembered(id) => [id]
        :which(ids) => ids
      }

      fitting = choices.filter(id => words_of[id].has(reply))
      expect meant.all(id => fitting.has(id))
      expect meant.is_empty() == fitting.is_empty()
    }
  }
}

test "each choice that has a noun, or one with the same words, is picked by saying them all" {
  var rng = random.new(each(0..200)), world = house(), words_of = Map<Id, Set<Text>>()
  for _ in 0..6 {
    nouns = draw_words(edit rng) + [few_words[rng.below(few_words.size)]]
    adjectives = draw_words(edit rng)
    id = add(edit world, "", :on(desk))
    world.set_words(id, nouns.join(" "), adjectives.join(" "))
    words_of[id] = Set.of(adjectives + nouns)
    if rng.below(3) == 0 { world.move(id, :offstage) }
  }

  for phrase in few_words {
    :which(choices) = world.resolve(ann, phrase) else continue
    for wanted in choices {
      // With "the" in front, an "a" is never skipped.
      meaning = world.resolve_answer(ann, choices, "the " + words_of[wanted].keys().join(" "))
      expect meaning is :present(id) | :remembered(id) and words_of[id] == words_of[wanted]
    }
  }
}

// These name the objects of a drawn world. None is an article, and "worn" is only half of a link.
const name_words: List<Text> = ["rose", "box", "worn"]

fn draw_name(edit rng: random.Rng) -> Text {
  (name_words.filter(_ => rng.below(4) == 0) + [name_words[rng.below(name_words.size)]]).join(" ")
}

fn draw_place(edit rng: random.Rng, object_count: Int) -> Place {
  holder = rng.below(object_count)
  match rng.below(8) {
    0 => :inside(holder)
    1 => :on(holder)
    2 => :carried_by(holder)
    3 => :worn_by(holder)
    4 | 5 => :between(rng.below(4), rng.below(4))
    else => :inside(rng.below(4))
  }
}

// Gives a choice as a question would, with each name's words in a fixed order.
fn describe(world: World, names: [Text], character: Id, id: Id) -> Text {
  landmark = world.landmark(character, id) else return with_article(names[id])
  :at(place) | :missing_from(place) = world.recall(character, id) else panic("it has no place")
  link = match place {
    :offstage => panic("it was perceived offstage")
    :inside(_) => "in"
    :on(_) => "on"
    :carried_by(_) => "carried by"
    :worn_by(_) => "worn by"
    :between(_, _) => "to"
  }

  "{with_article(names[id])} {link} {with_article(names[landmark])}"
}

fn with_article(name: Str) -> Text {
  "the " + name_words.filter(word => name.contains(word)).join(" ")
}

test "in drawn worlds, repeating a choice picks it or one that reads the same" {
  var rng = random.new(each(0..60)), world = World(), names = List<Text>()
  kinds = List.filled(4, Kind.room)
    + List.filled_by(12, _ => Kind.all[rng.below(Kind.all.size)])
    + [Kind.character]
  for id, kind in kinds {
    names.push(draw_name(edit rng))
    _ = add(edit world, names[id], :offstage, Traits {
      kind,
      is_supporter: true,
      is_wearable: true,
    })
  }

  speaker = kinds.size - 1
  for _ in 0..150 {
    id = rng.below(kinds.size)
    match rng.below(6) {
      0 => world.set_closed(id, rng.below(3) > 0)
      1 => world.set_lit(id, rng.below(3) > 0)
      else => world.move(id, draw_place(edit rng, kinds.size))
    } catch _ {
      continue
    }

    for phrase in name_words {
      :which(choices) = world.resolve(speaker, phrase) else continue
      for wanted in choices {
        offer = describe(world, names, speaker, wanted)
        meaning = world.resolve_answer(speaker, choices, offer)
        expect meaning is :present(picked) | :remembered(picked)
          and describe(world, names, speaker, picked) == offer
      }
    }
  }
}

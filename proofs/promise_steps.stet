// The steps that prove promises.stet. They read a World's private fields, so they have to be a part
// of its module.
part of story

// Tests whether a choice has a noun, has been seen, and is just as near as each of the others.
spec fn is_fair_choice(world: World, character: Id, choices: [Id], wanted: Id) -> Bool {
  world.scene.is_character(character)
    and world.scene.has(wanted)
    and choices.has(wanted)
    and not world.vocabularies[wanted].nouns.is_empty()
    and world.minds[character].has_seen(wanted)
    and every id in choices {
      laws.perceives(world.scene, character, id) == laws.perceives(world.scene, character, wanted)
        and laws.perceives_in_own_room(world.scene, character, id)
          == laws.perceives_in_own_room(world.scene, character, wanted)
    }
}

proof fn own_words_pick(world: World, character: Id, choices: [Id], wanted: Id, answer: [u8]) {
  require is_fair_choice(world, character, choices, wanted)

  spec words = world.vocabularies[wanted].words()

  claim if Phrase(answer) returns parsed
      and phrase_laws.are_same_words(parsed.words, words)
      and world.resolve_answer(character, choices, answer) returns meaning {
    meaning is :present(id) | :remembered(id)
      and world.scene.has(id)
      and phrase_laws.are_same_words(world.vocabularies[id].words(), words)
  }

  if Phrase(answer) returns parsed
      and phrase_laws.are_same_words(parsed.words, words)
      and world.resolve_answer(character, choices, answer) returns meaning {
    picking.all_words_pick(world.utterance(character, parsed, Set.of(choices)), wanted, meaning)
  }
}

proof fn repetition_picks(world: World, character: Id, choices: [Id], wanted: Id, answer: [u8]) {
  require is_fair_choice(world, character, choices, wanted)
  require if laws.landmark(world.minds[character], character, wanted) is some(landmark) {
    phrase_laws.words_of(world.vocabularies, landmark).size > 0
  }

  claim if Phrase(answer) returns parsed
      and world.resolve_answer(character, choices, answer) returns meaning {
    said = world.utterance(character, parsed, Set.of(choices))
    if said.repeats(wanted) and every choice in choices { not said.has_link_in_name(choice) } {
      meaning is :present(id) | :remembered(id) and said.read_alike(id, wanted)
    }
  }

  if Phrase(answer) returns parsed
      and world.resolve_answer(character, choices, answer) returns meaning {
    said = world.utterance(character, parsed, Set.of(choices))
    if said.repeats(wanted) and every choice in choices { not said.has_link_in_name(choice) } {
      picking.repetition_picks(said, wanted, meaning)
    }
  }
}

proof fn utterances_agree(a: World, b: World, character: Id, phrase: Phrase, choices: Set<Id>?) {
  require a.scene.is_character(character), b.scene.is_character(character)
  require worlds_seem_alike(a, b, character)
  claim secrecy.seem_alike(
    a.utterance(character, phrase, choices),
    b.utterance(character, phrase, choices),
  )
}

proof fn phrases_agree(a: World, b: World, character: Id, phrase: [u8]) {
  require a.scene.is_character(character), b.scene.is_character(character)
  require worlds_seem_alike(a, b, character)
  claim if a.resolve(character, phrase) returns in_a and b.resolve(character, phrase) returns in_b {
    in_a == in_b
  }

  if Phrase(phrase) returns parsed
      and a.resolve(character, phrase) returns in_a
      and b.resolve(character, phrase) returns in_b {
    utterances_agree(a, b, character, parsed, none)
    said_in_a = a.utterance(character, parsed, none)
    said_in_b = b.utterance(character, parsed, none)
    secrecy.same_meaning(said_in_a, said_in_b, in_a, in_b)
  }
}

proof fn answers_agree(a: World, b: World, character: Id, choices: [Id], answer: [u8]) {
  require a.scene.is_character(character), b.scene.is_character(character)
  require worlds_seem_alike(a, b, character)

  spec recall_alike = secrecy.recall_alike(a.minds[character], b.minds[character])

  claim if recall_alike
      and a.resolve_answer(character, choices, answer) returns in_a
      and b.resolve_answer(character, choices, answer) returns in_b {
    in_a == in_b
  }

  // Without this step, the proof takes a far longer search.
  prove a.minds[character].belongs_in(a.scene, character)
  if recall_alike
      and Phrase(answer) returns parsed
      and a.resolve_answer(character, choices, answer) returns in_a
      and b.resolve_answer(character, choices, answer) returns in_b {
    utterances_agree(a, b, character, parsed, Set.of(choices))
    said_in_a = a.utterance(character, parsed, Set.of(choices))
    said_in_b = b.utterance(character, parsed, Set.of(choices))
    secrecy.same_answer(said_in_a, said_in_b, character, in_a, in_b)
  }
}

proof fn learns_nothing(before: World, after: World, character: Id, id: Id) {
  require before.scene.is_character(character), rooms.keeps_objects(before.scene, after.scene)

  spec earlier = before.minds[character]
  spec later = after.minds[character]

  require later.follows_from(earlier, after.scene, character)
  require laws.shows_nothing_new(before.scene, after.scene, character)

  claim later.last_room == earlier.last_room
  claim every other: Id { later.has_seen(other) == earlier.has_seen(other) }
  claim later.recall(id).last_place() == earlier.recall(id).last_place()

  if later.last_room is some(room) and laws.can_tell_room(after.scene, character, room) {
    bearings.could_tell_room_before(before.scene, after.scene, character, room)
  }

  prove every other: Id { later.has_seen(other) == earlier.has_seen(other) } by {
    prove earlier.is_current_about(before.scene, character, other)
  }

  prove earlier.is_current_about(before.scene, character, id)
}

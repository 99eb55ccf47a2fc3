// What the library promises of several calls together, or of two worlds. What one call promises is
// on that call, in story.stet.
//
// Each promise says that its claims hold whenever its `require` lines do. A lemma that it cites is
// only a hint to the prover, and its steps are in proofs/.
part of story

// No question is a trap. An answer with exactly a choice's words picks it, or one with the same
// words, if it has a noun. The question may come from an earlier answer, and the engine may leave
// out some of what it offered.
pub proof fn every_choice_can_be_picked(
  world: World,
  character: Id,
  phrase: Phrase,
  earlier_choices: Set<Id>?,
  offered: List<Id>,
  choices: [Id],
  wanted: Id,
  answer: [u8],
) {
  require world.scene.is_character(character), world.scene.has(wanted)
  require world.utterance(character, phrase, earlier_choices).means(:which(offered))
  require choices.has(wanted), every id in choices { offered.has(id) }
  require not world.vocabularies[wanted].nouns.is_empty()

  spec words = world.vocabularies[wanted].words()

  claim if Phrase(answer) returns parsed
      and phrase_laws.are_same_words(parsed.words, words)
      and world.resolve_answer(character, choices, answer) returns meaning {
    meaning is :present(id) | :remembered(id)
      and phrase_laws.are_same_words(world.vocabularies[id].words(), words)
  }

  if Phrase(answer) returns parsed
      and phrase_laws.are_same_words(parsed.words, words)
      and world.resolve_answer(character, choices, answer) returns meaning {
    picking.all_words_pick(world.utterance(character, parsed, Set.of(choices)), wanted, meaning)
  }
}

// Repeating a choice as the question gave it, with any link and landmark, picks it or one that
// reads the same. It needs a noun, its landmark needs a word, and no choice or landmark may have a
// link among its words.
pub proof fn repeating_a_choice_picks_it(
  world: World,
  character: Id,
  phrase: Phrase,
  earlier_choices: Set<Id>?,
  offered: List<Id>,
  choices: [Id],
  wanted: Id,
  answer: [u8],
) {
  require world.scene.is_character(character), world.scene.has(wanted)
  require world.utterance(character, phrase, earlier_choices).means(:which(offered))
  require choices.has(wanted), every id in choices { offered.has(id) }
  require not world.vocabularies[wanted].nouns.is_empty()
  require if laws.landmark(world.minds[character], character, wanted) is some(landmark) {
    phrase_laws.words_of(world.vocabularies, landmark).size > 0
  }

  claim if Phrase(answer) returns parsed
      and world.resolve_answer(character, choices, answer) returns meaning {
    said = world.utterance(character, parsed, Set.of(choices))
    if said.repeats(wanted) and every choice in choices { not said.has_link_in_name(choice) } {
      meaning is :present(id) | :remembered(id) and said.read_alike(id, wanted)
    }
  }

  if Phrase(answer) returns parsed
      and world.resolve_answer(character, choices, answer) returns meaning {
    said = world.utterance(character, parsed, Set.of(choices))
    if said.repeats(wanted) and every choice in choices { not said.has_link_in_name(choice) } {
      picking.repetition_picks(said, wanted, meaning)
    }
  }
}

// An object that a character has never seen and can't feel makes no difference to what they mean.
// The two worlds may differ in how many of those they have, where they are and what they're called.
pub proof fn hidden_objects_make_no_difference(
  a: World,
  b: World,
  character: Id,
  choices: [Id],
  phrase: [u8],
) {
  require a.scene.is_character(character), b.scene.is_character(character)
  require every id: Id {
    is_seen = a.minds[character].has_seen(id)
    is_present = laws.perceives(a.scene, character, id)
    is_seen == b.minds[character].has_seen(id)
      and is_present == laws.perceives(b.scene, character, id)
      and laws.perceives_in_own_room(a.scene, character, id)
        == laws.perceives_in_own_room(b.scene, character, id)
      and if is_seen or is_present { a.vocabularies.get(id) == b.vocabularies.get(id) }
  }

  claim if a.resolve(character, phrase) returns in_a and b.resolve(character, phrase) returns in_b {
    in_a == in_b
  }

  // An answer also goes by where they last perceived the objects that they've seen.
  spec recall_alike = secrecy.recall_alike(a.minds[character], b.minds[character])

  claim if recall_alike
      and a.resolve_answer(character, choices, phrase) returns in_a
      and b.resolve_answer(character, choices, phrase) returns in_b {
    in_a == in_b
  }

  // Without these two steps, the proof takes a far longer search.
  prove a.minds[character].belongs_in(a.scene, character)
  prove every said: Phrase {
    every offered: Set<Id>? {
      secrecy.seem_alike(
        a.utterance(character, said, offered),
        b.utterance(character, said, offered),
      )
    }
  }

  if Phrase(phrase) returns parsed
      and a.resolve(character, phrase) returns in_a
      and b.resolve(character, phrase) returns in_b {
    said_in_a = a.utterance(character, parsed, none)
    said_in_b = b.utterance(character, parsed, none)
    secrecy.same_meaning(said_in_a, said_in_b, in_a, in_b)
  }

  if recall_alike
      and Phrase(phrase) returns parsed
      and a.resolve_answer(character, choices, phrase) returns in_a
      and b.resolve_answer(character, choices, phrase) returns in_b {
    said_in_a = a.utterance(character, parsed, Set.of(choices))
    said_in_b = b.utterance(character, parsed, Set.of(choices))
    secrecy.same_answer(said_in_a, said_in_b, character, in_a, in_b)
  }
}

// While every door of a character's room is closed and opaque, what happens outside it makes no
// difference to what they see or remember. World claims the last condition of every call.
pub proof fn closed_doors_hide_everything(before: World, after: World, character: Id, room: Id) {
  require before.scene.is_character(character), after.scene.is_character(character)
  require after.scene.room_around(:on(character)) == room
  require rooms.is_sealed(after.scene, room),
    rooms.has_same_contents(before.scene, after.scene, room)
  require after.minds[character].follows_from(before.minds[character], after.scene, character)
  claim every id: Id {
    laws.can_sense(before.scene, character, :sight, id)
      == laws.can_sense(after.scene, character, :sight, id)
  }

  claim every id: Id {
    before.minds[character].recall(id) == after.minds[character].recall(id)
      and before.minds[character].has_seen(id) == after.minds[character].has_seen(id)
  }

  claim before.minds[character].last_room == after.minds[character].last_room

  rooms.sealed_room_looks_the_same(before.scene, after.scene, character, room)
  rooms.stays_current(before.scene, after.scene, character, before.minds[character])
}

// Moving a thing where a character can't perceive it doesn't change its landmark for them, unless
// they had none, and now see it. Finding themselves in another room may turn a door around.
// World claims the condition on their mind of every call.
pub proof fn unseen_move_keeps_landmark(before: World, after: World, character: Id, id: Id) {
  require before.scene.is_character(character), after.scene.is_character(character)
  require after.minds[character].follows_from(before.minds[character], after.scene, character)
  require not laws.locates(after.scene, character, id)
  require if before.minds[character].recall(id) is :at(:between(_, _))
      | :missing_from(:between(_, _)) {
    before.minds[character].last_room == after.minds[character].last_room
  }

  claim if before.landmark(character, id) returns earlier
      and after.landmark(character, id) returns later {
    later == earlier
      or (earlier is none
        and later is some(landmark)
        and not before.minds[character].has_seen(landmark)
        and laws.can_sense(after.scene, character, :sight, landmark))
  }
}

// A change of which a character perceives nothing alters no landmark for them, even if it moves
// them. World claims the condition on their mind of every call.
pub proof fn unperceived_change_keeps_landmarks(
  before: World,
  after: World,
  character: Id,
  id: Id,
) {
  require before.scene.is_character(character), rooms.keeps_objects(before.scene, after.scene)
  require after.minds[character].follows_from(before.minds[character], after.scene, character)
  require laws.shows_nothing_new(before.scene, after.scene, character)
  claim if before.landmark(character, id) returns earlier
      and after.landmark(character, id) returns later {
    later == earlier
  }

  if after.minds[character].last_room is some(room)
      and laws.can_tell_room(after.scene, character, room) {
    bearings.could_tell_room_before(before.scene, after.scene, character, room)
  }

  prove after.minds[character].last_room == before.minds[character].last_room
  prove every other: Id {
    after.minds[character].has_seen(other) == before.minds[character].has_seen(other)
  } by {
    prove before.minds[character].is_current_about(before.scene, character, other)
  }

  prove before.minds[character].is_current_about(before.scene, character, id)
}

// A hand only gets to what's in its own room, or to one of that room's doors.
pub proof fn no_hand_leaves_its_room(world: World, character: Id, id: Id) {
  claim if world.reach_barrier(character, id) returns barrier and barrier is :clear {
    world.room(character) is some(room) and laws.belongs_to(world.scene, id, room)
  }
}

// Whatever a character sees is at most one door away, and so is a light that they see it by.
pub proof fn nothing_crosses_two_doors(world: World, character: Id, id: Id) {
  spec scene = world.scene

  claim if world.visible(character) returns ids and ids.has(id) {
    world.room(character) is some(room)
      and laws.is_within_one_door(scene, id, room)
      and any light in scene.lit { laws.is_within_one_door(scene, light, room) }
  }
}

// Shows that what a phrase means depends only on the objects that its speaker knows of.

import ../world/laws
import ../world/memory { Mind }
import ../world/phrase_laws { Utterance, is_plainest, words_of }
import ../world/phrases { Meaning }
import ../world/scene { Id, Scene }

pub spec fn seem_alike(a: Utterance, b: Utterance) -> Bool {
  a.phrase == b.phrase and a.choices == b.choices and every id: Id {
    a.mind.has_seen(id) == b.mind.has_seen(id)
      and a.is_present(id) == b.is_present(id)
      and a.is_here(id) == b.is_here(id)
      and if a.mind.has_seen(id) or a.is_present(id) {
        a.vocabularies.get(id) == b.vocabularies.get(id)
      }
  }
}

pub proof fn same_meaning(a: Utterance, b: Utterance, in_a: Meaning, in_b: Meaning) {
  require seem_alike(a, b), a.means(in_a), b.means(in_b)
  claim in_a == in_b

  prove every id: Id { a.could_mean(id) == b.could_mean(id) }
  prove every id: Id {
    if a.could_mean(id) { a.rank_of(id) == b.rank_of(id) }
  }

  prove every id: Id { a.favors(id) == b.favors(id) }

  if in_a is :which(ids) {
    prove a.favors(ids[0]) and a.favors(ids[1]) and ids[0] != ids[1]
  }

  if in_b is :which(ids) {
    prove b.favors(ids[0]) and b.favors(ids[1]) and ids[0] != ids[1]
  }

  if in_a is :which(ids) and in_b is :which(others) {
    same_members_sorted(ids, others, (x, y) => x < y)
  }
}

pub spec fn recall_alike(a: Mind, b: Mind) -> Bool {
  a.last_room == b.last_room and every id: Id {
    if a.has_seen(id) { a.recall(id) == b.recall(id) }
  }
}

// What has been seen has the same landmark in both minds, and that has been seen too.
proof fn same_landmarks(a: Mind, b: Mind, scene: Scene, character: Id) {
  require recall_alike(a, b), a.belongs_in(scene, character)
  require every id: Id { a.has_seen(id) == b.has_seen(id) }
  claim every id: Id {
    if a.has_seen(id) {
      laws.landmark(a, character, id) == laws.landmark(b, character, id)
        and if laws.landmark(a, character, id) is some(landmark) { a.has_seen(landmark) }
    }
  }
}

// Tests whether a question would give each object that has been seen in the same words.
spec fn offer_alike(a: Utterance, b: Utterance) -> Bool {
  every id: Id {
    a.mind.has_seen(id) == b.mind.has_seen(id)
      and if a.mind.has_seen(id) {
        words_of(a.vocabularies, id) == words_of(b.vocabularies, id)
          and a.has_landmark(id) == b.has_landmark(id)
          and a.link(id) == b.link(id)
          and a.landmark_words(id) == b.landmark_words(id)
      }
  }
}

pub proof fn same_answer(a: Utterance, b: Utterance, character: Id, in_a: Meaning, in_b: Meaning) {
  require seem_alike(a, b), a.means_as_answer(in_a), b.means_as_answer(in_b)
  require a.character == character, b.character == character, recall_alike(a.mind, b.mind)
  require a.scene.is_character(character), a.mind.belongs_in(a.scene, character)
  claim in_a == in_b

  same_landmarks(a.mind, b.mind, a.scene, character)
  prove offer_alike(a, b)
  prove every id: Id { a.could_mean(id) == b.could_mean(id) }

  if a.means(:unknown) {
    same_by_landmark(a, b, in_a, in_b)
  } else {
    same_by_own_words(a, b, in_a, in_b)
  }
}

proof fn same_by_landmark(a: Utterance, b: Utterance, in_a: Meaning, in_b: Meaning) {
  require seem_alike(a, b), offer_alike(a, b)
  require a.means_by_landmark(in_a), b.means_by_landmark(in_b)
  claim in_a == in_b

  prove every id: Id { a.fits_by_landmark(id) == b.fits_by_landmark(id) }
  prove every id: Id { a.has_plainest_landmark(id) == b.has_plainest_landmark(id) }
  prove every id: Id { a.keeps(id) == b.keeps(id) }
  prove every id: Id { a.is_plainest_kept(id) == b.is_plainest_kept(id) }

  if in_a is :which(ids) { prove a.keeps(ids[0]) }
  if in_b is :which(ids) { prove b.keeps(ids[0]) }
  if in_a is :which(ids) and in_b is :which(others) {
    prove every id: Id { ids.has(id) == a.keeps(id) }
    prove every id: Id { others.has(id) == b.keeps(id) }
    same_ids(ids, others)
  }
}

proof fn same_ids(a: [Id], b: [Id]) {
  require laws.is_increasing(a), laws.is_increasing(b)
  require every id: Id { a.has(id) == b.has(id) }
  claim a == b
}

proof fn same_by_own_words(a: Utterance, b: Utterance, in_a: Meaning, in_b: Meaning) {
  require seem_alike(a, b), offer_alike(a, b)
  require a.means_by_own_words(in_a), b.means_by_own_words(in_b)
  claim in_a == in_b

  prove every as_phrase: Meaning {
    every other: Meaning {
      if a.means(as_phrase) and b.means(other) { as_phrase == other }
    }
  } by {
    same_meaning(a, b, as_phrase, other)
  }

  prove every as_phrase: Meaning {
    if a.means(as_phrase) and a.settles(as_phrase, in_a) and b.settles(as_phrase, in_b) {
      in_a == in_b
    }
  } by {
    if as_phrase is :which(ids) {
      prove every id in ids { words_of(a.vocabularies, id) == words_of(b.vocabularies, id) }
      prove every id in ids {
        is_plainest(a.vocabularies, ids, id) == is_plainest(b.vocabularies, ids, id)
      }
    }
  }
}

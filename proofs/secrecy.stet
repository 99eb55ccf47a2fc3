// Shows that what a phrase means depends only on the objects that its speaker knows of.

import ../world/phrase_laws { Utterance, is_plainest, words_of }
import ../world/phrases { Meaning }
import ../world/scene { Id }

spec fn seem_alike(a: Utterance, b: Utterance) -> Bool {
  a.phrase == b.phrase and a.choices == b.choices and every id: Id {
    a.mind.has_seen(id) == b.mind.has_seen(id)
      and a.is_present(id) == b.is_present(id)
      and a.is_here(id) == b.is_here(id)
      and if a.mind.has_seen(id) or a.is_present(id) {
        a.vocabularies.get(id) == b.vocabularies.get(id)
      }
  }
}

pub proof fn same_meaning(a: Utterance, b: Utterance, in_a: Meaning, in_b: Meaning) {
  require seem_alike(a, b), a.means(in_a), b.means(in_b)
  claim in_a == in_b

  prove every id: Id { a.could_mean(id) == b.could_mean(id) }
  prove every id: Id {
    if a.could_mean(id) { a.rank_of(id) == b.rank_of(id) }
  }

  prove every id: Id { a.favors(id) == b.favors(id) }

  if in_a is :which(ids) {
    prove a.favors(ids[0]) and a.favors(ids[1]) and ids[0] != ids[1]
  }

  if in_b is :which(ids) {
    prove b.favors(ids[0]) and b.favors(ids[1]) and ids[0] != ids[1]
  }

  if in_a is :which(ids) and in_b is :which(others) {
    same_members_sorted(ids, others, (x, y) => x < y)
  }
}

pub proof fn same_answer(a: Utterance, b: Utterance, in_a: Meaning, in_b: Meaning) {
  require seem_alike(a, b), a.means_as_answer(in_a), b.means_as_answer(in_b)
  claim in_a == in_b

  prove every as_phrase: Meaning {
    every other: Meaning {
      if a.means(as_phrase) and b.means(other) { as_phrase == other }
    }
  } by {
    same_meaning(a, b, as_phrase, other)
  }

  prove every as_phrase: Meaning {
    if a.means(as_phrase) and a.settles(as_phrase, in_a) and b.settles(as_phrase, in_b) {
      in_a == in_b
    }
  } by {
    if as_phrase is :which(ids) {
      prove every id in ids { words_of(a.vocabularies, id) == words_of(b.vocabularies, id) }
      prove every id in ids {
        is_plainest(a.vocabularies, ids, id) == is_plainest(b.vocabularies, ids, id)
      }
    }
  }
}

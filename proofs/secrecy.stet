// Shows that what a phrase means depends only on the objects that its speaker knows of.

import ../world/phrase_laws { Utterance }
import ../world/phrases { Meaning }
import ../world/scene { Id }

pub proof fn same_meaning(a: Utterance, b: Utterance, in_a: Meaning, in_b: Meaning) {
  require a.phrase == b.phrase, a.choices == b.choices, a.means(in_a), b.means(in_b)
  require every id: Id {
    a.mind.has_seen(id) == b.mind.has_seen(id)
      and a.is_present(id) == b.is_present(id)
      and if a.mind.has_seen(id) or a.is_present(id) {
        a.vocabularies.get(id) == b.vocabularies.get(id)
      }
  }

  claim in_a == in_b

  prove every id: Id { a.could_mean(id) == b.could_mean(id) }
  prove every id: Id {
    if a.could_mean(id) { a.rank_of(id) == b.rank_of(id) }
  }

  prove every id: Id { a.favors(id) == b.favors(id) }

  if in_a is :which(ids) {
    prove a.favors(ids[0]) and a.favors(ids[1]) and ids[0] != ids[1]
  }

  if in_b is :which(ids) {
    prove b.favors(ids[0]) and b.favors(ids[1]) and ids[0] != ids[1]
  }

  if in_a is :which(ids) and in_b is :which(others) {
    same_members_sorted(ids, others, (x, y) => x < y)
  }
}

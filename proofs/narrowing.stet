// Shows that each step of `narrow` keeps the choices that the laws do.

import ../world/answers { Choice }
import ../world/laws
import ../world/phrase_laws { Utterance }
import ../world/scene { Id }

pub proof fn finds_plainest_landmarks(utterance: Utterance, fitting: [Choice]) {
  require every choice in fitting { choice.describes(utterance) }
  require every id: Id {
    if utterance.fits_by_landmark(id) {
      any choice in fitting { choice.id == id }
    }
  }

  spec landmarks = fitting.map(choice => choice.landmark)
  claim every choice in fitting {
    utterance.has_plainest_landmark(choice.id)
      == phrase_laws.is_plainest(utterance.vocabularies, landmarks, choice.landmark)
  }
}

pub proof fn leaves_all_that_fit(utterance: Utterance, ids: [Id]) {
  require laws.is_increasing(ids)
  require every id: Id { ids.has(id) == utterance.fits_by_landmark(id) }
  require every id: Id { not utterance.has_plainest_landmark(id) }
  claim utterance.leaves(ids)

  prove ids.size != 1
}

// Once the plainest landmarks are kept, only a difference in links can stop the last step.
pub proof fn links_decide(utterance: Utterance, kept: [Choice], ids: [Id]) {
  require not kept.is_empty(), every choice in kept { choice.link == utterance.link(choice.id) }
  require every id: Id {
    ids.has(id) == any choice in kept { choice.id == id }
  }

  require every id: Id { ids.has(id) == utterance.has_plainest_landmark(id) }

  spec have_one_link = every choice in kept { choice.link == kept[0].link }

  claim every id: Id { ids.has(id) == utterance.keeps(id) }
  claim every id: Id {
    utterance.is_plainest_kept(id)
      == (have_one_link and phrase_laws.is_plainest(utterance.vocabularies, ids, id))
  }

  prove ids.has(kept[0].id)
  prove every id: Id { ids.has(id) == utterance.keeps(id) }
  prove every choice in kept { utterance.keeps(choice.id) }
  if have_one_link {
    prove every id in ids { utterance.link(id) == kept[0].link }
  } else {
    prove every id: Id { not utterance.is_plainest_kept(id) }
  }
}

// Shows that an answer with all of a choice's words settles the question.

import ../world/phrase_laws { Utterance, are_among, are_same_words, is_plainest, words_of }
import ../world/phrases { Meaning }
import ../world/scene { Id }

pub proof fn all_words_pick(answer: Utterance, wanted: Id, meaning: Meaning) {
  spec words = words_of(answer.vocabularies, wanted)

  require answer.means_as_answer(meaning), are_same_words(answer.phrase.words, words)
  require answer.vocabularies.get(wanted) is some(vocabulary) and not vocabulary.nouns.is_empty()
  require answer.allows(wanted), answer.mind.has_seen(wanted)
  require every id: Id {
    if answer.allows(id) {
      answer.is_present(id) == answer.is_present(wanted)
        and answer.is_here(id) == answer.is_here(wanted)
    }
  }

  claim meaning is :present(id) | :remembered(id)
    and are_same_words(words_of(answer.vocabularies, id), words)

  // Nothing outranks the wanted object, and whatever else fits has all of its words.
  prove words.has(answer.vocabularies[wanted].nouns[0])
  prove answer.favors(wanted)
  prove every id: Id {
    if answer.fits(id) { are_among(words, words_of(answer.vocabularies, id)) }
  }

  prove every as_phrase: Meaning {
    if answer.means(as_phrase) {
      match as_phrase {
        :unknown | :indistinct => false
        :present(id) | :remembered(id) => id == wanted
        :which(ids) => is_plainest(answer.vocabularies, ids, wanted)
      }
    }
  }
}

// Works out which object a character means by a phrase, going only by what they know.

import unicode

import ./laws
import ./memory { Mind }
import ./scene { Id, Refusal, Scene }
import ./senses { Zone }

// What a character means by a phrase.
pub type Meaning =
  // It fits nothing that they know of, whether or not there is such a thing.
  | unknown
  // It's this object, which they can see or feel now.
  | present(Id)
  // It's this object, which they've seen before, but can't see or feel now.
  | remembered(Id)
  // Ask which of these they mean. There are at least two, and they've seen them all. A caller in C
  // has to free this list.
  | which(List<Id>)
  // It fits several things that they can feel but have never seen, so there's nothing to ask.
  | indistinct

// Tests whether a meaning names only what a character has seen, or one thing that they perceive.
pub spec fn Meaning.reveals_nothing(self, scene: Scene, character: Id, mind: Mind) -> Bool {
  match self {
    :unknown | :indistinct => true
    :present(id) =>
      laws.can_sense(scene, character, :sight, id) or laws.locates(scene, character, id)
    :remembered(id) => mind.has_seen(id)
    :which(ids) => ids.size >= 2 and every id in ids { mind.has_seen(id) }
  }
}

// The words that one object answers to.
pub type Vocabulary { nouns: List<Text>, adjectives: List<Text> }

pub fn Vocabulary.empty() -> Vocabulary { Vocabulary { nouns: [], adjectives: [] } }

pub fn Vocabulary.new(nouns: [u8], adjectives: [u8]) -> Vocabulary fails Refusal {
  Vocabulary { nouns: split_words(nouns), adjectives: split_words(adjectives) }
}

// Text arrives as bytes, since C's process would abort if it passed a player's bad UTF-8 as a Str.
fn split_words(bytes: [u8]) -> List<Text> fails Refusal {
  text = bytes.utf8() else fail :not_utf8
  unicode.words(text).map(word => unicode.name_key(word))
}

pub type Phrase { words: List<Text> }

pub fn Phrase.new(typed: [u8]) -> Phrase fails Refusal {
  var words = split_words(typed)

  // The last word is never an article, as in "locker a".
  if words.pop() is some(last) {
    words.retain(word => word is not "the" | "a" | "an")
    words.push(last)
  }

  Phrase { words }
}

fn Phrase.fits(self, vocabulary: Vocabulary) -> Bool {
  not @words.is_empty()
    and @words.all(word => vocabulary.nouns.has(word) or vocabulary.adjectives.has(word))
}

fn Phrase.has_noun_of(self, vocabulary: Vocabulary) -> Bool {
  @words.any(word => vocabulary.nouns.has(word))
}

// Keeps just the preferred candidates, unless there are none.
fn prefer(edit candidates: List<Id>, is_preferred: pure fn(Id) -> Bool) {
  if candidates.any(is_preferred) { candidates.retain(is_preferred) }
}

// `vocabularies` has one for each of the scene's objects, and `mind` is the character's.
pub fn Phrase.meaning(
  self,
  vocabularies: [Vocabulary],
  scene: Scene,
  character: Id,
  mind: Mind,
) -> Meaning {
  claim result.reveals_nothing(scene, character, mind)

  var candidates = scene.ids_where(id => {
    @fits(vocabularies[id]) and (mind.has_seen(id) or senses.feels_object(scene, character, id))
  })

  sight = Zone(scene, character, :sight)
  present = Set.of(candidates.filter(id => {
    sight.has_object(scene, id) or senses.feels_object(scene, character, id)
  }))

  prefer(edit candidates, id => @has_noun_of(vocabularies[id]))
  prefer(edit candidates, id => present.has(id))
  prefer(edit candidates, id => mind.has_seen(id))

  match candidates {
    [] => :unknown
    [id] => if present.has(id) { :present(id) } else { :remembered(id) }
    [first, ..] => if mind.has_seen(first) { :which(candidates) } else { :indistinct }
  }
}

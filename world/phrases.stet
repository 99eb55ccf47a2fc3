// Works out which object a character means by a phrase, going only by what they know.

import unicode

import ./laws
import ./light { Lighting }
import ./memory { Mind }
import ./phrase_laws { Utterance }
import ./scene { Id, Refusal, Scene }
import ./senses { Zone }

// What a character means by a phrase.
pub type Meaning =
  // It fits nothing that they know of, whether or not there is such a thing. For an answer, it fits
  // none of the choices.
  | unknown
  // It's this object, which they can see or feel now.
  | present(Id)
  // It's this object, which they've seen before, but can't see or feel now.
  | remembered(Id)
  // Ask which of these they mean, and pass the reply to `resolve_answer`. There are at least two,
  // and they've seen them all. A caller in C has to free this list.
  | which(List<Id>)
  // It fits several things that they can feel but have never seen, so there's nothing to ask.
  | indistinct

// Tests whether a meaning names only what a character has seen, or one thing that they perceive.
pub spec fn Meaning.reveals_nothing(self, scene: Scene, character: Id, mind: Mind) -> Bool {
  match self {
    :unknown | :indistinct => true
    :present(id) => laws.perceives(scene, character, id)
    :remembered(id) => mind.has_seen(id)
    :which(ids) => ids.size >= 2 and every id in ids { mind.has_seen(id) }
  }
}

pub spec fn Meaning.names(self, id: Id) -> Bool {
  match self {
    :unknown | :indistinct => false
    :present(named) | :remembered(named) => named == id
    :which(ids) => ids.has(id)
  }
}

// The words that one object answers to.
pub type Vocabulary { pub readonly nouns: List<Text>, pub readonly adjectives: List<Text> }

pub fn Vocabulary.empty() -> Vocabulary {
  claim result.nouns.is_empty() and result.adjectives.is_empty()

  Vocabulary { nouns: [], adjectives: [] }
}

pub fn Vocabulary.new(nouns: [u8], adjectives: [u8]) -> Vocabulary fails Refusal {
  claim if succeeds and split_words(nouns) returns words { result.nouns == words }
  claim if succeeds and split_words(adjectives) returns words { result.adjectives == words }

  Vocabulary { nouns: split_words(nouns), adjectives: split_words(adjectives) }
}

pub spec fn Vocabulary.words(self) -> [Text] { @nouns + @adjectives }

pub fn Vocabulary.has(self, word: Text) -> Bool { @nouns.has(word) or @adjectives.has(word) }

pub fn Vocabulary.has_all(self, other: Vocabulary) -> Bool {
  claim result == phrase_laws.are_among(other.words(), @words())

  other.nouns.all(word => @has(word)) and other.adjectives.all(word => @has(word))
}

// Text arrives as bytes, since C's process would abort if it passed a player's bad UTF-8 as a Str.
fn split_words(bytes: [u8]) -> List<Text> fails Refusal {
  text = bytes.utf8() else fail :not_utf8
  unicode.words(text).map(word => unicode.name_key(word))
}

pub type Phrase { pub readonly words: List<Text> }

pub fn Phrase.new(typed: [u8]) -> Phrase fails Refusal {
  claim if succeeds and split_words(typed) returns all {
    every word: Text { result.words.has(word) == phrase_laws.counts(word, all) }
  }

  var words = split_words(typed)

  // The last word is never an article, as in "locker a". Nor is an "a" after the first word, as in
  // "vitamin a pill".
  if words.pop() is some(last) {
    if words.first() is some("a") { words.remove(0) }
    words.retain(word => word is not "the" | "an")
    words.push(last)
  }

  Phrase { words }
}

fn Phrase.fits(self, vocabulary: Vocabulary) -> Bool {
  not @words.is_empty() and @words.all(word => vocabulary.has(word))
}

fn Phrase.has_noun_of(self, vocabulary: Vocabulary) -> Bool {
  @words.any(word => vocabulary.nouns.has(word))
}

// A character who says something, with all that their meaning depends on. It lasts for one call,
// and borrows from the world so that nothing is copied.
pub type Speaker {
  pub readonly character: Id,
  pub readonly mind: read Mind,
  pub readonly sight: Zone,
  pub readonly scene: read Scene,
  pub readonly vocabularies: [Vocabulary],
}
  claim @sight.is_for(@scene, @character, :sight)
  claim @mind.belongs_in(@scene, @character)
  claim @vocabularies.size == @scene.size()

pub fn Speaker.new(
  character: Id,
  mind: Mind,
  scene: Scene,
  lighting: Lighting,
  vocabularies: [Vocabulary],
) -> Speaker {
  proved require scene.is_character(character), mind.belongs_in(scene, character)
  proved require lighting.fits(scene), vocabularies.size == scene.size()

  Speaker { character, mind, sight: Zone(scene, lighting, character, :sight), scene, vocabularies }
}

pub spec fn Speaker.utterance(self, phrase: Phrase, choices: Set<Id>?) -> Utterance {
  Utterance {
    phrase,
    choices,
    vocabularies: @vocabularies,
    scene: @scene,
    character: @character,
    mind: @mind,
  }
}

// Tests whether the speaker can see or feel an object now.
pub fn Speaker.perceives(self, id: Id) -> Bool {
  proved require @scene.has(id)

  is_at_hand(@scene, @character, @sight, id)
}

fn is_at_hand(scene: Scene, character: Id, sight: Zone, id: Id) -> Bool {
  proved require scene.has(character), scene.has(id)

  sight.has_object(scene, id)
    or senses.feels_object(scene, character, id)
    or senses.feels_holder(scene, character, id)
}

pub fn Speaker.landmark(self, id: Id) -> Id? { @mind.landmark(@character, id) }

// An object that a phrase fits, and that the character has seen or can feel.
data Candidate {
  id: Id,
  is_named_by_noun: Bool,
  is_present: Bool,
  // It's present, and in the character's own room.
  is_here: Bool,
  is_seen: Bool,
}

spec fn Candidate.rank(self) -> Int {
  phrase_laws.rank(@is_named_by_noun, @is_present, @is_here, @is_seen)
}

spec fn Candidate.describes(self, utterance: Utterance) -> Bool {
  utterance.could_mean(@id)
    and @is_named_by_noun == utterance.uses_noun_of(@id)
    and @is_present == utterance.is_present(@id)
    and @is_here == utterance.is_here(@id)
    and @is_seen == utterance.mind.has_seen(@id)
}

spec fn are_in_order(candidates: [Candidate]) -> Bool {
  laws.is_increasing(candidates.map(candidate => candidate.id))
}

// Keeps just the preferred candidates, unless there are none.
fn prefer(edit candidates: List<Candidate>, is_preferred: pure fn(Candidate) -> Bool) {
  claim if are_in_order(old candidates) { are_in_order(candidates) }
  claim candidates.is_empty() == (old candidates).is_empty()
  claim every candidate: Candidate {
    candidates.has(candidate)
      == ((old candidates).has(candidate)
        and (is_preferred(candidate) or every other in old candidates { not is_preferred(other) }))
  }

  if candidates.any(is_preferred) { candidates.retain(is_preferred) }
}

fn choose(take candidates: List<Candidate>, utterance: ProofOnly<Utterance>) -> Meaning {
  proved require are_in_order(candidates)
  proved require every candidate in candidates { candidate.describes(utterance) }
  proved require every id: Id {
    if utterance.could_mean(id) {
      any candidate in candidates { candidate.id == id }
    }
  }

  claim utterance.means(result)

  prefer(edit candidates, candidate => candidate.is_named_by_noun)
  prefer(edit candidates, candidate => candidate.is_present)
  prefer(edit candidates, candidate => candidate.is_here)
  prefer(edit candidates, candidate => candidate.is_seen)

  // What's left is the candidates of the highest rank, in order, and those are the favored objects.
  prove are_in_order(candidates)
  prove every candidate in candidates { candidate.describes(utterance) }
  prove candidates.is_empty() == (old candidates).is_empty()
  prove every kept in candidates {
    every other in old candidates { other.rank() <= kept.rank() }
  }

  prove every kept in candidates {
    every other in old candidates {
      if other.rank() == kept.rank() { candidates.has(other) }
    }
  }

  prove every candidate in candidates { utterance.favors(candidate.id) }
  prove every id: Id {
    if utterance.favors(id) {
      any candidate in candidates { candidate.id == id }
    }
  }

  match candidates {
    [] => :unknown
    [only] => if only.is_present { :present(only.id) } else { :remembered(only.id) }
    [first, ..] if first.is_seen => :which(candidates.map(candidate => candidate.id))
    else => :indistinct
  }
}

// Returns which object a speaker means. If there are `choices`, it's none but those.
pub fn meaning(speaker: Speaker, phrase: Phrase, choices: Set<Id>?) -> Meaning {
  spec utterance = speaker.utterance(phrase, choices)
  claim utterance.means(result)
  claim result.reveals_nothing(speaker.scene, speaker.character, speaker.mind)

  // The loop scans every object, and is about 5% slower if it goes through `speaker`.
  Speaker { character, mind, sight, scene, vocabularies } = speaker
  var candidates = List<Candidate>()
  for id, vocabulary in vocabularies {
    invariant are_in_order(candidates)
    invariant every candidate in candidates { candidate.id < id and candidate.describes(utterance) }
    invariant every done in 0..id {
      if utterance.could_mean(done) {
        any candidate in candidates { candidate.id == done }
      }
    }

    if choices is some(offered) and not offered.has(id) { continue }
    if not phrase.fits(vocabulary) { continue }
    is_seen = mind.has_seen(id)
    is_present = is_at_hand(scene, character, sight, id)
    if is_seen or is_present {
      candidates.push(Candidate {
        id,
        is_named_by_noun: phrase.has_noun_of(vocabulary),
        is_present,
        is_here: is_present and sight.shares_room(scene, :on(id)),
        is_seen,
      })
    }
  }

  choose(candidates, proof_only(utterance))
}

# Notes

## Open questions
- **Does touch count as perceiving?** Taken as yes, but only for a character's own place and for
  what they directly carry or wear. So a candle that's picked up in the dark can be named and lit.
  It still hasn't been seen, so it's never offered in a question.
- **Does darkness block reach?** Taken as no. An engine that forbids groping asks about sight too.
- **What does someone remember on finding that a thing has gone?** Taken as the place where they
  last perceived it, marked as missing. They don't learn where it went.
- **Should "a" count as a word wherever an object has it?** Taken as no, unless it comes last. So if
  "locker a" asks "red or blue?", then "locker a red" loses its "a", and also fits a red locker B.
  "Red locker a" works.
- **Are doors, windows, saved games and undo wanted?** The spec names none, so there are none.
  Nothing passes between rooms, and a world lasts only as long as its process.

## Rules that must always hold
1. Each object is in one place, and is never in, on or held by itself, however indirectly.
2. Nobody reaches through a closed container, even a glass one, and nothing else in a room stops
   a hand.
3. Light and sight pass through closed glass, but never through a closed opaque container, and
   nobody sees without light.
4. The barrier that I'm told about really is in the way, and is the first that is.
5. Where I remember a thing changes only when I perceive it somewhere, or perceive that it's gone.
   I only miss it from the place where I last perceived it.
6. A clarifying question never offers me an object that I haven't seen.
7. A change that's refused changes nothing. One that's made does just what was asked.
8. An object that I've never seen and can't feel makes no difference to what my phrase means.
9. A phrase only means objects that fit its words, and is never unknown if one that I've seen or can
   feel does.

## Other rules
- A phrase is matched against an object's present words, even if they were changed out of sight.
- Words are split only at whitespace, so the engine strips any punctuation. Accents count.
- An object that was felt but never seen can't be named once it has been put down.
- A change is perceived by the light that's left after it. Someone who is left in the dark as the
  only lamp is carried out still remembers it as being there.

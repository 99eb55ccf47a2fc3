# Reviews

Of the bugs below, only the slow turn with watchers in the hub is still open. README.md has today's
rules for answers and for a door's landmark, which have changed since these reviews.

## 2027-01-08, after landmarks

**What I tried,** all through the C interface of a release.
- 171,000 random changes in 1,427 worlds, against a model of my own. Sight, reach, memory, landmarks
  and phrases agreed after every change.
- README.md's example and its `pick_by_landmark`, with landmarks that share words.
- Odd text (ß, final sigma, combining accents, NUL, bad UTF-8, empty, 4 MB), extreme ids, repeated
  choices, and eight threads that read one world while each builds its own. Nothing went wrong.
- 300 random games of 1,500 commands each, with sanitizers. None crashed or leaked.
- Crowds in a world of 10,000 objects, and the gaps that README.md and NOTES.md name.

### Bugs, worst first

**1. Answering "the garden" picks the door to the rose garden.**
- Input: add a lit hall, a lit rose garden (noun "garden", adjective "rose") and a lit garden (noun
  "garden"). Join the hall to each by an open opaque door called "door", the rose garden's first.
  Bring Ann into the hall, and then close the door to the garden. "door" is `which` of both, with the
  two gardens as landmarks, so the question is "the door to the rose garden or the door to the
  garden?". Give the answer "the garden" to README.md's `pick_by_landmark`.
- Right answer: the door to the garden. The player repeated the question's own words for it, and the
  ticket is there so that an answer can pick the second door. It is picked if both doors are open, or
  both shut.
- What it did: it returned the door to the rose garden, with no warning, since `resolve_answer` gives
  the rose garden as `present`. The answers "rose garden" and "door" pick that door too, so no answer
  picks the shut one, and "open door" can't open it.
- Things do the same. Ann saw one key in a box in the study, and another in a red box here that's now
  shut. The answer "the box" picks the key in the red box.
- Each call follows the ticket's "answers are read as before", so the owner may want a say in the cure.

**2. The sample game can shut the player in for good.**
- Input: "take key", "take magpie", "open door", "take satchel", "enter door", "drop magpie",
  "drop satchel", "put me in satchel", "close door". Then "open satchel" and "drop me".
- Right answer: some way out, since the game says that the satchel was opened.
- What it did: "open satchel" says "Done." every time, and "drop me" then says "The satchel is in the
  way." The magpie shuts it again after each command, without a word, even if the player first takes
  the key. The door is out of reach, so only "quit" is left.

**3. A turn is far slower than README.md says if the watchers stand in the hub.**
- Input: the hub world of hosts/c/scale_test.c (10,000 objects, 200 lit rooms, 400 open doors), with
  its 200 characters in the hub. The player steps in and out, and asks for both lists and a phrase.
- Right answer: a few milliseconds. README.md says so for 200 characters who watch through doors, and
  the ticket on doors asked for that "at most".
- What it did: 135 ms a turn, or 15 ms with only 20 characters. Moving the 200 into the hub took 14 s.
  Once they were back in their own rooms, a turn took 9 ms, where it had taken 2. Few stories will
  have such a room.

### For the owner to decide
README.md or NOTES.md gives the rule behind each of these. I saw each happen, and each could hurt a
player.
- **Two shut doors to unseen rooms are still "the door or the door".** Neither has a landmark, and
  every answer that fits picks the first. Opening the first doesn't help, so the second can never be
  named. That's the ticket's own complaint, in any story that begins with its doors shut.
- **A vague answer picks whichever landmark is in view.** Asked "the door to the north bedroom or the
  door to the south bedroom?", "bedroom" settles nothing while both are open. With the north door
  shut, it picks the south one.
- **A door's landmark gives away a secret move.** Ann is shut in a chest, which is carried from the
  hall to the garden. She still recalls the chest in the hall, but the door now leads "to the hall".
- **A key that I drop in the dark is still offered as "the key carried by you".** It's recalled as
  missing from my hands, so I'm its landmark.
- **Someone who walks off with the only lamp is remembered as still here.**
- **A name that begins with "An" can mean someone else.** With An Nguyen out of sight and Binh Nguyen
  here, "An Nguyen" is Binh, as `present`. With both here, the answer "An Nguyen" is `which` again,
  though "An" alone works.

## 2027-01-08, a second look

**What I tried,** all through the C interface of a release, and where the review above didn't look.
- Large, deep worlds against a model of my own: 78,000 changes among 260 objects, 24 rooms and 12
  characters, with up to 45 closed containers around one of them. Sight, reach and memory agreed.
- A world handed between 2,000 short-lived threads, used after `fork`, and moved in memory. Places
  with junk in their unused bytes, null empty slices, and callers that are static, shared or in C++.
  Nothing went wrong, and memory stayed level over 600,000 turns and 90,000 worlds.
- Times with 4,600 lamps, with nearly everything in one room, and after 200 characters had toured
  the map. A turn took 7 ms at worst. Also grids of up to 12,544 rooms.
- Questions where only some choices have a landmark, where they share one, or where one choice is
  another's landmark. Case in several scripts, and the sample game by hand.

### Bugs

**1. Asked "the door to the garden or the door?", the answer "the door" picks the garden's.**
- Input: add a lit study, a lit hall and a lit garden. Join the hall to the garden, and then to the
  study, by opaque doors called "door". Close the study's, bring Ann into the hall, and resolve
  "door". She hasn't seen the study, so the second door has no landmark. Answer "the door", as
  README.md's "Telling choices apart" says to.
- Right answer: the study's door. Those are the question's own words for it, and the ticket is there
  so that an answer can pick the second door. It's picked if the doors are added in the other order.
- What it did: `resolve_answer` gave the garden's door as `present`, with no warning. "garden" picks
  that door too, and "study" and "hall" pick neither. So "open door" can never open the study's.
- The review above and README.md give this limit only for *two* doors to unseen rooms, but one is
  enough. hosts/c/two_doors.c does the same if its window is added before its door.
- Each call follows the rules, and rule 10 in NOTES.md allows a choice with identical words. So this
  goes with the first open question there.

### For the owner to decide
I saw each of these happen. A ticket, README.md or NOTES.md gives the rule behind all but the last.
- **Repeating a choice in full is refused.** In the ticket's case 7, the answers "the silver key in
  the oak chest" and "in the chest" both get "That isn't one of them."
- **"The key on the chest or the key in the chest?" has no answer for the second.** "chest" settles
  nothing, "in the chest" fits nothing, and "key" picks the first.
- **A choice's words hide a landmark.** Asked "the chest key on the table or the brass key in the oak
  chest?", "chest" picks the one on the table. Among a box, a red box and a second plain box inside
  the red one, "red box" picks the red box itself, and no answer picks the one inside it.
- **What's been used up is still offered.** Ann eats two apples, which go offstage from her hands,
  and leaves a third in the hall. From the study, "apple" is `which` of all three, and two are
  "carried by" her. The answer "apple" picks an eaten one.
- **The dark can leave a player stuck.** Someone who wakes on a cushion in a shut coffin can't name
  the coffin. A match that was only ever felt can't be named once it's dropped, and of two such
  matches in hand, neither can be picked.
- **In the sample game, "pantry" stops meaning the door once it's open.** "enter pantry" says that the
  door is closed, and "open pantry" opens it. Then "enter pantry" and "close pantry" both say "You
  can't get at it. You couldn't say."
- **With doors, the time to build a map grows with the square of its size,** though nobody is there
  to watch. A grid of 3,136 lit rooms took 1 s, and one of 12,544 took 17 s, or 13 ms with plain
  things in place of its doors. That's far beyond the 200 rooms that README.md gives times for.

// The Magpie's Cellar: a tiny story engine. The prose and the commands are here, and everything
// about places, light, reach, memory and phrases is asked of the library.

#include <unistd.h>

#include "shorthand.h"

// The objects are added in this order, so these are their ids.
enum {
  KITCHEN, CELLAR, TABLE, JAR, FIREFLY, BRASS_KEY, SATCHEL, CHEST, SILVER_KEY,
  PANTRY, GARDEN, DOOR, WINDOW, CHEESE, PLUM, MAGPIE, YOU, COUNT
};
enum { NOTHING = -1 };

static story_World world;
static const char *names[COUNT];

static void add(const char *name, story_Traits traits, const story_Place *place) {
  story_Id id = story_World_add(&world, &traits);
  names[id] = name;

  // A name's last word is its noun.
  const char *noun = strrchr(name, ' ');
  MUST(story_World_set_words(&world, id, words(noun ? noun : name), words(name)));
  if (place) MUST(story_World_move(&world, id, place));
}

static void build_world(void) {
  story_World_new(&world);
  add("kitchen", (story_Traits){.kind = story_Kind_room}, NULL);
  add("cellar", (story_Traits){.kind = story_Kind_room}, NULL);
  add("table", (story_Traits){.is_supporter = true}, INSIDE(KITCHEN));
  add("glass jar", (story_Traits){.kind = story_Kind_transparent_container}, ON(TABLE));
  add("firefly", (story_Traits){0}, INSIDE(JAR));
  add("brass key", (story_Traits){0}, ON(TABLE));
  add("satchel", (story_Traits){story_Kind_opaque_container, .is_wearable = true}, ON(TABLE));
  add("oak chest", (story_Traits){.kind = story_Kind_opaque_container}, INSIDE(CELLAR));
  add("silver key", (story_Traits){0}, INSIDE(CHEST));
  add("pantry", (story_Traits){.kind = story_Kind_room}, NULL);
  add("garden", (story_Traits){.kind = story_Kind_room}, NULL);
  add("pantry door", (story_Traits){.kind = story_Kind_opaque_door}, BETWEEN(KITCHEN, PANTRY));
  add("window", (story_Traits){.kind = story_Kind_transparent_door}, BETWEEN(KITCHEN, GARDEN));
  add("cheese", (story_Traits){0}, INSIDE(PANTRY));
  add("plum", (story_Traits){0}, INSIDE(GARDEN));
  MUST(story_World_set_closed(&world, DOOR, true));
  MUST(story_World_set_closed(&world, WINDOW, true));
  MUST(story_World_set_closed(&world, JAR, true));
  MUST(story_World_set_closed(&world, CHEST, true));
  MUST(story_World_set_lit(&world, KITCHEN, true));
  MUST(story_World_set_lit(&world, GARDEN, true));
  MUST(story_World_set_lit(&world, FIREFLY, true));

  // The characters come last, so that they don't watch the world being built.
  add("magpie", (story_Traits){.kind = story_Kind_character}, INSIDE(KITCHEN));
  add("me", (story_Traits){.kind = story_Kind_character}, INSIDE(KITCHEN));

  // A question says "carried by you", and an answer may repeat that.
  MUST(story_World_set_words(&world, YOU, words("me you"), words("")));
}

// ---- Prose ----

static const char *const relations[] = {
    [story_Place_inside] = "in",
    [story_Place_on] = "on",
    [story_Place_carried_by] = "carried by",
    [story_Place_worn_by] = "worn by",
    [story_Place_between] = "to",
};

static void print_relation(story_Place place, story_Id other) {
  if (other == YOU) printf("%s you", relations[place.kind]);
  else printf("%s the %s", relations[place.kind], names[other]);
}

static void print_place(story_Place place) {
  if (place.kind == story_Place_between) {
    printf("between the %s and the %s", names[place.between.item0], names[place.between.item1]);
    return;
  }

  print_relation(place, story_Place_holder(&place).value);
}

static void print_choice(story_Id id) {
  printf("the %s", names[id]);
  story_IntOrNone landmark = MUST(story_World_landmark(&world, YOU, id)).ok;
  if (!landmark.is_some) return;

  story_Memory memory = MUST(story_World_recall(&world, YOU, id)).ok;
  printf(" ");
  print_relation(memory.kind == story_Memory_at ? memory.at : memory.missing_from, landmark.value);
}

static bool can_see(story_Id character, story_Id id) {
  return MUST(story_World_sight_barrier(&world, character, id)).ok.kind == story_Barrier_clear;
}

static void look(void) {
  story_IntList visible = MUST(story_World_visible(&world, YOU)).ok;
  if (visible.size == 0) puts("It's pitch dark.");
  for (size_t i = 0; i < visible.size; i++) {
    story_Id id = visible.data[i];
    story_Memory memory = MUST(story_World_recall(&world, YOU, id)).ok;
    if (id == YOU || memory.kind != story_Memory_at) continue;
    printf("The %s is ", names[id]);
    print_place(memory.at);
    puts(MUST(story_World_is_closed(&world, id)).ok ? ", closed." : ".");
  }
  story_drop_IntList(&visible);
}

static void say_where(story_Id id) {
  story_Memory memory = MUST(story_World_recall(&world, YOU, id)).ok;
  if (memory.kind == story_Memory_unknown) {
    puts("You couldn't say.");
    return;
  }

  bool is_missing = memory.kind == story_Memory_missing_from;
  printf("Last you knew, %s ", id == YOU ? "you were" : "it was");
  print_place(is_missing ? memory.missing_from : memory.at);
  puts(is_missing ? ", but it's gone from there." : ".");
}

// ---- Phrases ----

// Returns a line for the caller to free, or NULL at the end of the input.
static char *read_line(void) {
  char *line = NULL;
  size_t capacity = 0;
  bool is_terminal = isatty(STDIN_FILENO);
  if (is_terminal) printf("> ");
  fflush(stdout);
  if (getline(&line, &capacity, stdin) < 0) {
    free(line);
    return NULL;
  }

  line[strcspn(line, "\r\n")] = '\0';
  if (!is_terminal) printf("> %s\n", line);
  return line;
}

static story_Id interpret(story_MeaningOrRefusal result, bool is_answer);

static story_Id ask_which(story_IntList choices) {
  printf("Which do you mean: ");
  for (size_t i = 0; i < choices.size; i++) {
    if (i > 0) printf(" or ");
    print_choice(choices.data[i]);
  }
  puts("?");

  char *answer = read_line();
  if (!answer) return NOTHING;
  story_IntSlice offered = {.data = choices.data, .size = choices.size};
  story_Id id = interpret(story_World_resolve_answer(&world, YOU, offered, words(answer)), true);
  free(answer);
  return id;
}

// Returns the object that the player means, or else says why not and returns NOTHING.
static story_Id interpret(story_MeaningOrRefusal result, bool is_answer) {
  if (result.kind == story_MeaningOrRefusal_failed && result.failed == story_Refusal_not_utf8) {
    puts("Please type in UTF-8.");
    return NOTHING;
  }

  story_Meaning meaning = MUST(result).ok;
  story_Id id = NOTHING;
  switch (meaning.kind) {
    case story_Meaning_unknown:
      puts(is_answer ? "That isn't one of them." : "You know of no such thing.");
      break;
    case story_Meaning_present: id = meaning.present; break;
    case story_Meaning_remembered: id = meaning.remembered; break;
    case story_Meaning_which:
      if (is_answer) puts("That doesn't settle it.");
      else id = ask_which(meaning.which);
      break;
    case story_Meaning_indistinct: puts("You can't tell them apart by touch."); break;
  }
  story_drop_Meaning(&meaning);
  return id;
}

static story_Id find(const char *phrase) {
  return interpret(story_World_resolve(&world, YOU, words(phrase)), false);
}

// Like find, for something that has to be touched.
static story_Id find_in_reach(const char *phrase) {
  story_Id id = find(phrase);
  if (id == NOTHING) return NOTHING;
  story_Barrier barrier = MUST(story_World_reach_barrier(&world, YOU, id)).ok;
  if (barrier.kind == story_Barrier_clear) return id;

  // Naming the barrier around something that's out of sight would give away where it is.
  if (barrier.kind == story_Barrier_closed && can_see(YOU, id)) {
    printf("The %s is in the way.\n", names[barrier.closed]);
  } else {
    printf("You can't get at it. ");
    say_where(id);
  }
  return NOTHING;
}

// ---- Commands ----

static void report(story_NothingOrRefusal result) {
  puts(result.kind == story_NothingOrRefusal_ok ? "Done." : "That can't be done.");
}

static void move(const char *phrase, const story_Place *place) {
  story_Id id = find_in_reach(phrase);
  if (id == NOTHING) return;

  // Each command's place is in, on or held by something in reach, or else is the room itself. So
  // the only barrier that it can have is a container that's right at hand.
  story_Barrier barrier = MUST(story_World_reach_barrier_at(&world, YOU, place)).ok;
  if (barrier.kind == story_Barrier_clear) report(story_World_move(&world, id, place));
  else printf("The %s is in the way.\n", names[barrier.closed]);
}

static void set_closed(const char *phrase, bool is_closed) {
  story_Id id = find_in_reach(phrase);
  if (id != NOTHING) report(story_World_set_closed(&world, id, is_closed));
}

static void put(char *phrases) {
  char *in = strstr(phrases, " in "), *preposition = in ? in : strstr(phrases, " on ");
  if (!preposition) {
    puts("Put it in or on what?");
    return;
  }

  *preposition = '\0';
  story_Id holder = find_in_reach(preposition + strlen(" in "));
  if (holder != NOTHING) move(phrases, in ? INSIDE(holder) : ON(holder));
}

static void where(const char *phrase) {
  story_Id id = find(phrase);
  if (id != NOTHING) say_where(id);
}

static story_Id your_room(void) { return MUST(story_World_room(&world, YOU)).ok.value; }

static bool can_reach(story_Id character, story_Id id) {
  return MUST(story_World_reach_barrier(&world, character, id)).ok.kind == story_Barrier_clear;
}

static bool can_reach_place(story_Id character, const story_Place *place) {
  story_Barrier barrier = MUST(story_World_reach_barrier_at(&world, character, place)).ok;
  return barrier.kind == story_Barrier_clear;
}

static void go(story_Id room) {
  if (!can_reach(YOU, your_room())) {
    puts("You're shut in.");
    return;
  }

  MUST(story_World_move(&world, YOU, INSIDE(room)));
  look();
}

// The steps aren't a door, so no light comes down them.
static void take_steps(story_Id room) {
  if (your_room() == KITCHEN || your_room() == CELLAR) go(room);
  else puts("There are no steps here.");
}

// A move ignores barriers, so it's for the engine to check that a door is in reach and open.
static void enter(const char *phrase) {
  story_Id door = find_in_reach(phrase);
  if (door == NOTHING) return;

  story_Place place = MUST(story_World_place(&world, door)).ok;
  if (place.kind != story_Place_between) {
    puts("That doesn't lead anywhere.");
  } else if (MUST(story_World_is_closed(&world, door)).ok) {
    printf("The %s is closed.\n", names[door]);
  } else {
    go(place.between.item0 == your_room() ? place.between.item1 : place.between.item0);
  }
}

static void obey(char *verb) {
  char *rest = verb + strcspn(verb, " ");
  if (*rest) *rest++ = '\0';

  if (!strcmp(verb, "look")) look();
  else if (!strcmp(verb, "up")) take_steps(KITCHEN);
  else if (!strcmp(verb, "down")) take_steps(CELLAR);
  else if (!strcmp(verb, "enter")) enter(rest);
  else if (!strcmp(verb, "take")) move(rest, CARRIED_BY(YOU));
  else if (!strcmp(verb, "wear")) move(rest, WORN_BY(YOU));
  else if (!strcmp(verb, "drop")) move(rest, INSIDE(your_room()));
  else if (!strcmp(verb, "put")) put(rest);
  else if (!strcmp(verb, "open")) set_closed(rest, false);
  else if (!strcmp(verb, "close")) set_closed(rest, true);
  else if (!strcmp(verb, "where")) where(rest);
  else puts("Try look, up, down, enter, take, wear, drop, put, open, close, where or quit.");
}

static bool is_in_satchel(story_Id id) {
  story_Place place = MUST(story_World_place(&world, id)).ok;
  story_IntOrNone holder = story_Place_holder(&place);
  return holder.is_some && (holder.value == SATCHEL || is_in_satchel(holder.value));
}

// The magpie hides the brass key in the satchel whenever it thinks that it's alone. It leaves the
// satchel be while the player is in it, or in the dark they could never get out.
static void let_magpie_act(void) {
  if (can_see(MAGPIE, YOU) || is_in_satchel(YOU)) return;
  if (can_reach(MAGPIE, BRASS_KEY) && can_reach_place(MAGPIE, INSIDE(SATCHEL))) {
    MUST(story_World_move(&world, BRASS_KEY, INSIDE(SATCHEL)));
    MUST(story_World_set_closed(&world, SATCHEL, true));
  }
}

static void play(void) {
  puts("There's said to be silver in the cellar. Steps lead down, and a magpie eyes your key.");
  look();

  char *line;
  while ((line = read_line()) && strcmp(line, "quit") != 0) {
    obey(line);
    let_magpie_act();
    free(line);
  }
  free(line);
}

int main(void) {
  build_world();
  play();
  story_drop_World(&world);
  return 0;
}

// Plays the sample game at random. It checks that nothing ever passes through a closed lid or door,
// whoever acts, and that the player is never trapped. It goes only by where things are, and asks
// the library about no barrier.

#include "cellar_for_tests.h"

#define SIZE_OF(array) (int)(sizeof(array) / sizeof *(array))
#define DRAW(array) (array)[rand() % SIZE_OF(array)]

enum { GAMES = 300, TURNS = 100, LINE_SIZE = 64 };

// The commands of the game that's being played, to print if it goes wrong.
static char commands[TURNS][LINE_SIZE];
static int turn;

static bool is_within(story_Id id, story_Id container) {
  story_Place place = MUST(story_World_place(&world, id)).ok;
  if (place.kind == story_Place_inside && place.inside == container) return true;
  story_IntOrNone holder = story_Place_holder(&place);
  return holder.is_some && is_within(holder.value, container);
}

typedef struct {
  bool is_closed[COUNT];
  story_Id room[COUNT];
  bool contains[COUNT][COUNT];
} Snapshot;

static Snapshot take_snapshot(void) {
  Snapshot snapshot;
  for (story_Id container = 0; container < COUNT; container++) {
    snapshot.is_closed[container] = MUST(story_World_is_closed(&world, container)).ok;
    snapshot.room[container] = MUST(story_World_room(&world, container)).ok.value;
    for (story_Id id = 0; id < COUNT; id++) {
      snapshot.contains[container][id] = is_within(id, container);
    }
  }
  return snapshot;
}

static void print_commands(int count) {
  for (int i = 0; i < count; i++) fprintf(stderr, "> %s\n", commands[i]);
}

static void report_breach(story_Id actor, story_Id id, story_Id barrier) {
  print_commands(turn + 1);
  fprintf(stderr, "\"%s\" moved \"%s\" past the %s\n", names[actor], names[id], names[barrier]);
  exit(1);
}

// No single action both opens a container and moves something into or out of it.
static void check_lids_held(const Snapshot *before, story_Id actor) {
  for (story_Id container = 0; container < COUNT; container++) {
    if (!before->is_closed[container]) continue;
    for (story_Id id = 0; id < COUNT; id++) {
      if (is_within(id, container) == before->contains[container][id]) continue;
      report_breach(actor, id, container);
    }
  }
}

// A room's only door has to be open for anything to enter or leave, and whoever acts goes too.
static void check_door_held(const Snapshot *before, story_Id actor, story_Id door, story_Id room) {
  bool has_walked = MUST(story_World_room(&world, actor)).ok.value != before->room[actor];
  for (story_Id id = 0; id < COUNT; id++) {
    bool is_inside = MUST(story_World_room(&world, id)).ok.value == room;
    if (is_inside == (before->room[id] == room)) continue;
    if (before->is_closed[door] || !has_walked) report_breach(actor, id, door);
  }
}

static void check_barriers_held(const Snapshot *before, story_Id actor) {
  check_lids_held(before, actor);
  check_door_held(before, actor, DOOR, PANTRY);
  check_door_held(before, actor, WINDOW, GARDEN);
}

static void take_turn(const char *verb, const char *phrase) {
  char line[LINE_SIZE];
  snprintf(line, LINE_SIZE, "%s %s", verb, phrase);
  obey(line);
  let_magpie_act();
}

// However a game has gone, the player can open each lid around them, climb out and walk home.
static void check_way_home(void) {
  for (story_Id id = YOU; id != your_room();) {
    story_Place place = MUST(story_World_place(&world, id)).ok;
    id = story_Place_holder(&place).value;
    take_turn("open", names[id]);
  }

  take_turn("drop", "me");
  if (your_room() == PANTRY || your_room() == GARDEN) {
    const char *door = names[your_room() == PANTRY ? DOOR : WINDOW];
    take_turn("open", door);
    take_turn("enter", door);
  }
  take_turn("up", "");

  story_Place place = MUST(story_World_place(&world, YOU)).ok;
  if (place.kind == story_Place_inside && place.inside == KITCHEN) return;
  print_commands(TURNS);
  fprintf(stderr, "That traps the player in the %s\n", names[story_Place_holder(&place).value]);
  exit(1);
}

// Objects get their full names, so that no command raises a question.
static void draw_command(char line[LINE_SIZE]) {
  static const char *const forms[] = {
      "up",      "down",     "take %s",      "wear %s",      "drop %s",      "open %s",
      "open %s", "close %s", "put %s in %s", "put %s in %s", "put %s on %s", "enter %s",
  };
  const char *form = DRAW(forms);
  const char *first = names[rand() % COUNT], *second = names[rand() % COUNT];
  snprintf(line, LINE_SIZE, form, first, second);
}

// The magpie only acts beside the player in the dark, which few random games get to. So these carry
// everything but the firefly into the pantry, and stay there, where the door turns the light on and
// off.
static void draw_pantry_command(char line[LINE_SIZE]) {
  static const char *const opening[] = {
      "open jar", "drop firefly", "take table", "take magpie", "open door", "enter door",
      "drop table",
  };
  static const char *const forms[] = {
      "take %s", "drop %s", "open %s", "close %s", "put %s in %s", "put %s in %s", "put %s on %s",
  };
  static const story_Id cast[] = {YOU, MAGPIE, BRASS_KEY, SATCHEL, JAR, TABLE, DOOR};
  if (turn < SIZE_OF(opening)) strcpy(line, opening[turn]);
  else snprintf(line, LINE_SIZE, DRAW(forms), names[DRAW(cast)], names[DRAW(cast)]);
}

static void play_at_random(void draw(char line[LINE_SIZE])) {
  build_world();
  for (turn = 0; turn < TURNS; turn++) {
    char line[LINE_SIZE];
    draw(line);
    strcpy(commands[turn], line);

    Snapshot before = take_snapshot();
    obey(line);
    check_barriers_held(&before, YOU);

    before = take_snapshot();
    let_magpie_act();
    check_barriers_held(&before, MAGPIE);
  }
  check_way_home();
  story_drop_World(&world);
}

int main(void) {
  for (int game = 1; game <= GAMES; game++) {
    srand(game);
    play_at_random(draw_command);
    play_at_random(draw_pantry_command);
  }
}

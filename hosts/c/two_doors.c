// The sample game with its door and its window both called just "door", so that only their
// landmarks tell them apart. two_doors.txt is its test.

#include "cellar_for_tests.h"

static void call_door(story_Id id) {
  names[id] = "door";
  MUST(story_World_set_words(&world, id, words("door"), words("")));
}

int main(void) {
  build_world();
  call_door(DOOR);
  call_door(WINDOW);
  play();
  story_drop_World(&world);
}

// Gives a test the sample game's state and functions.
//
// The game is a single source file, so that it's easy to copy and builds with one command. All that
// it has is static, so a test has to include it rather than link with it. Its `main` is renamed to
// leave room for the test's own.
#ifndef CELLAR_FOR_TESTS_H
#define CELLAR_FOR_TESTS_H

#define main unused_game_main
#include "cellar.c"
#undef main

#endif

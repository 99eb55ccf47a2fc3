#!/bin/sh
set -e
# Builds the library for C, and runs its callers with checks for leaks and bad memory use.

stet build --lib c story.stet -o dist/c

compile() {
  cc -Wall -Wextra -Werror -g -fsanitize=address,undefined -fno-sanitize-recover=all \
    -iquote dist/c "hosts/c/$1.c" dist/c/story_rt.c dist/c/libstory.a -pthread -o "dist/$1"
}

compile api_test
dist/api_test

# A game has to answer a transcript's commands exactly as the transcript does.
replay() {
  sed -n 's/^> //p' "$2" | "dist/$1" > dist/played.txt
  diff "$2" dist/played.txt
}

compile cellar
for transcript in hosts/c/cellar*.txt; do
  replay cellar "$transcript"
done

compile two_doors
replay two_doors hosts/c/two_doors.txt

compile cellar_test
dist/cellar_test < /dev/null > /dev/null

compile scale_test
dist/scale_test

#!/bin/sh
# Builds the library for C, and tests it from there. It runs in the package's folder.
set -eu

work=$(mktemp -d)
trap 'rm -rf "$work"' EXIT

stet build --lib c wordtrim.stet -o "$work/lib"
compile() {
  cc -O2 -Wall -Wextra -Werror -iquote "$work/lib" "$@" "$work/lib/libwordtrim.a" -pthread -lm
}

compile test/api_test.c -o "$work/api_test"
"$work/api_test"

compile hosts/c/trim_words.c hosts/c/wav.c -fsanitize=address,undefined -o "$work/trim_words"
stet build demo/make_session.stet -o "$work/make_session"
"$work/make_session" > "$work/session.wav"
python3 -B test/trim_words_test.py "$work/trim_words" "$work/session.wav"

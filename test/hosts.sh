#!/bin/sh
# Builds the library for C, and tests it from there. It runs in the package's folder.
set -eu

work=$(mktemp -d)
trap 'rm -rf "$work"' EXIT

# It's built as the README says, less the tests, and its header has to call the claims proved.
build="stet release --lib c wordtrim.stet"
grep -qx "$build -o dist/c" README.md
$build --no-tests -o "$work/lib"
grep -q "Claims proved" "$work/lib/wordtrim.h"
if grep "not proved" "$work/lib/wordtrim.h"; then exit 1; fi

compile() {
  cc -O2 -Wall -Wextra -Werror -iquote "$work/lib" "$@" "$work/lib/libwordtrim.a" -pthread -lm
}

compile test/api_test.c -o "$work/api_test"
"$work/api_test"

compile hosts/c/trim_words.c hosts/c/wav.c -fsanitize=address,undefined -o "$work/trim_words"
stet build demo/make_session.stet -o "$work/make_session"
"$work/make_session" > "$work/session.wav"
python3 -B test/trim_words_test.py "$work/trim_words" "$work/session.wav"

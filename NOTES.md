# Notes

## Rules that must always hold
These hold under any corrections. The groups are the corrected ones, and a dropped take is in none of them.
1. A take that's found never loses a breathy or popped consonant, or a syllable that's up to 10 dB below its
   stressed one, however far from the stress it is, however loud the other words are and whichever pauses were set
   to zeros. There are four limits. The sound needs a margin over the room's noise: 6 dB over hiss or rumble, and
   12 dB over a noise in its own low band. A pop is kept across a closure of up to 250 ms, and consonants for up
   to 600 ms from a vowel. A weak, low sound can pass for a room's echo. And a loud knock just before a word
   can take its opening pop or breath with it.
2. Takes never overlap.
3. Nothing outside the chosen takes is changed or saved, so no sample of a dropped take is. Fades touch only the
   outer half of the padding, never the detected speech.
4. A clipped take is never preferred to an unclipped one of its group, even one with a knock, or by a pick.
5. A session is refused if the number of groups differs from the number of words. So is one with a group of one
   take and a group of five or more, unless `accept_uneven` is on. Otherwise a word may have any number of takes.
   A refused session has no sample changed and no file saved.
6. Evening out the levels never makes a word clip.
7. A very strong pop doesn't turn its word down, except as far as its peak needs. README.md says how strong
   that is, and how near the level stays.
8. A loud knock that dies away never makes a take seem cleaner than it would without it, apart from those
   that README.md lists.
9. Stressing a vowel never makes a take count as knocked, if the word's vowels hold steady for 80 ms or more and the
   stressed one is up to 10 dB above the others. A sound that could be either is taken for a vowel.
10. Every correction is obeyed, or the session is refused. No correction changes any take's boundaries or
    measurements, and their order and any repeats don't change what's saved.
11. A minimum length never moves a take's start later or its end earlier, adds more than that length needs, or
    changes the speech that's found or its grouping into words.
12. A word's own hissed or breathed consonants, of up to 250 ms at each end, don't count as its noise, so weak
    consonants don't make a take cleaner. The limit is a word like *hahah*, with low breaths at both ends and
    between its vowels. Those count as noise.

## Other rules
- A take needs a vowel: 60 ms of low sound that's 12 dB above the room, and within 30 dB of the session's
  loud sounds. The room's hum doesn't count as its pitch.
- A take's other vowels need only a pitch, a faint consonant's margin, and 60 ms within 20 dB of such a vowel.
  A soft syllable with no pitch counts as a consonant.
- A word whose pauses were silenced gets the room's noise from the nearest pauses that weren't. If there are
  none, or the word is ever 6 dB quieter than they are, all of its sound is kept. It's then scored against the
  session's faintest sound, so a session with no closure anywhere gets low scores.
- A sound that could be an echo doesn't start a take or hold one together. A vowel's echo is taken to be no
  more than 12 dB above the quietest 40 ms since that vowel.
- If a noise that's too faint for a vowel fills a pause of over 600 ms from vowel to vowel, the takes on either
  side get half of it each, and it counts against both. Padding is shared in the same way.
- The word count never steers the grouping, since forcing a match would hide a skipped word.
- The learned word pause has to give two to four takes a word on average, and the typical pause between
  words has to be 1.5 times the typical one between takes. Otherwise the session is one group. If several
  lengths of pause are each 1.5 times the next shorter, the one that comes nearest to three takes a word is used.
- Among unclipped takes, or among clipped ones, a doubtful take loses unless it's picked. That's one whose
  speech comes within 250 ms of an end of the recording, or that's under 2/3 or over 3/2 of its group's median
  length. Then fewer clipped samples win, then the better signal-to-noise ratio, and then the earlier take.
- A take's length runs from its first vowel to its last, and a breath or a noise that's loud enough counts as one.
- The median is the shorter of two takes, or else the longer of the middle pair. It's never less than the
  shortest take that's over 250 ms from both of the recording's ends.
- A take with a knock loses to an unclipped one that isn't doubtful, has no knock and is up to 3 dB
  softer, unless it's picked. It still beats a doubtful one, which may not be the whole word.
- A knock hides its take's length, so that counts as the group's longest that its speech is at least 2/3 of.
  Knocked takes are left out of the median if three others remain.
- A knocked take's vowels end up within 1.5 dB of where they would without the knock, if its peak allows.
  README.md gives the limit for a word with a stressed vowel, or only one.
- A recording with no speech has no groups, and so matches only an empty word list.
- The C caller skips blank lines in the word list, where a `#` starts no comment.
- It replaces files of the same name in its folder, and leaves any others. If one that it would replace is the
  session itself, it saves nothing.
- A correction's time is plain digits with at most one decimal point, and its action is in lower case. A
  carriage return by itself ends a line, as it does in the word list.
- The C caller names the first line that it can't understand or that skips no entry, ahead of any bad correction.
- `--list` exits with 1, and lists nothing, for a bad rate, word pause, line or correction.
- The value of `--min-length` is plain digits, with no sign or space. For a bad one or a second one, the caller
  names the option and exits with 2, even with `--list`. For any other option that's given twice, it prints the usage.

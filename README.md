# wordtrim

wordtrim is a library for C programs that turns a recording session for a spoken dictionary into one clean clip for
each word. A speaker reads each word about three times, and each reading is called a *take*. The library finds the
takes, and keeps the faint consonants that careless trimming cuts off, such as the breath of Quechua's *thanta* and
the pop of *t'anta*. It groups the takes into words by the pauses between them, chooses the cleanest take of each
group, and levels and fades that take in place. A small C caller, `trim_words`, saves each word as a WAV file.

[Try it](#try-it) first, and read [Record a session](#record-a-session) before you record. The later sections
describe the [options](#options), [corrections](#correct-a-session) and [calls from C](#call-it-from-c), say
[what's proved](#whats-proved) and [what's only tested](#whats-only-tested), and gather the [limits](#limits).

## Try it
Run these commands from this folder. They build the library and the caller, make a synthetic session, and save its
four words in dist/words.

```sh
stet release --lib c wordtrim.stet -o dist/c
cc -O2 -iquote dist/c hosts/c/trim_words.c hosts/c/wav.c dist/c/libwordtrim.a -pthread -lm -o dist/trim_words
stet build demo/make_session.stet -o dist/make_session
dist/make_session > dist/session.wav
dist/trim_words dist/session.wav demo/words.txt dist/words
```
```text
file      word      take      start_s   end_s     snr_db    gain_db   clipped   knock
0001.wav  tanta     2/3       1.98      2.69      40        -7.2      0         0
0002.wav  thanta    3/3       7.60      8.44      39        -5.2      0         0
0003.wav  t'anta    1/3       9.82      10.66     28        +4.8      0         0
0004.wav  misk'i    3/3       17.16     18.12     34        -1.2      0         0
```
Each row is a saved word. The first says that the second of three takes of *tanta* was saved, from 1.98 s to 2.69 s.
Its score, which is how far its vowels are above the noise, was 40 dB. It was turned down by 7.2 dB, and it had no
clipped samples and no knock. The columns are separated by tabs, so a tab in the word list is printed as a space.

`stet release` proves the library's claims and runs its tests first. `stet build` skips both, so its header lists
the claims as not proved.

## Record a session
Record one channel of 16-bit PCM, at 8 to 384 kHz. Start the recorder a second early, and stop it a second late.
Trim the recording as it was made if you can. If you do edit it first, don't turn it down, make any silence at
least 300 ms long, and export without dither.

**Tell the speaker:**
- Read the words in the order of the list, three times each. Don't whisper or let your voice creak.
- Pause for about three quarters of a second between takes, or for a second if the room has a strong echo. Half a
  second will do only if there's no breath or click in it.
- Pause for twice as long or more between words.
- Try not to knock the table or the microphone, or to rustle anything, during a word or just before it.

**Afterward, have someone listen to:**
- Any word that didn't have three takes. The table shows that under `take`, and the library as `take_count`.
- Any word whose `clipped` isn't 0, which is the library's `clipped_samples`.
- Any word whose `knock` is 1, which is the library's `has_knock`.
- The words between one with too few takes and another with too many, since they may all have moved by one entry.
- The whole of your first session, since the tests use only synthetic speech.

Some of the [limits](#limits) leave no mark in the table, so it's worth trying a few of the other words too.

## Options
```text
trim_words [OPTIONS] SESSION.wav WORDS.txt FOLDER [WORD_PAUSE_MS]
```
The word list has one word on each line. The options go before the other arguments, in any order, and each can be
given only once. The caller exits with 2 if it can't understand its arguments, and with 1 if it refuses the session.

| In the caller | The library's setting | Default | Meaning |
|-|-|-|-|
| `WORD_PAUSE_MS` | `word_pause_ms` | learned from the speaker | A pause at least this long starts a new word. |
| `--min-length MS` | `min_length_ms` | 0 | A saved word is at least this long, padding included, if there's room. It's a whole number from 0 to 10,000. |
| `--accept-uneven` | `accept_uneven` | off | The session is trimmed even if its [words may have shifted](#correct-a-session). |
| `--corrections FILE` | | | The file's [corrections](#correct-a-session) are obeyed. |
| `--list` | | | Every take is listed, and nothing is saved. |
| | `padding_ms` | 100 | This much is kept on each side of the speech, and its outer half is faded. |
| | `level_db` | -23 | Each word's vowels are brought to this level, or left softer if its peak would pass -1 dB. |
| | `clip_level` | 32,700 | A sample of this magnitude counts as clipped. |

The minimum length is for short words, which can feel rushed when they're played among long ones. A word that would
be shorter than the minimum, rounded up to a whole sample, keeps just enough more of the recording to reach it.
Half of the extra goes on each side, and an odd sample goes at the end. A side runs out at an end of the recording,
or at the middle of the pause between two takes, and then the other makes up the rest. A word that still falls
short is saved as long as it can be, with no silence added. The extra is padding, so the outer half of all of a
side's padding is faded. The speech that's found and its grouping stay the same.

## Correct a session
A session is refused, with no sample changed and no file saved, if its words could end up under the wrong entries.
The caller then lists where each group starts. That happens in two cases:
- **The number of groups isn't the number of words.** A cough, a remark, a spoken slate or a hesitation can do that.
- **The groups are uneven,** which means that one has a single take and another has five or more. A long hesitation
  splits one word's takes, and a hurried word pause joins two words'. The count then matches, but each word between
  the two has shifted. The caller names those two groups. If you've listened and the words are right, pass
  `--accept-uneven`. It never excuses a wrong count.

Say that the first word of the session above was only a test of the microphone, and isn't on the list.

```sh
tail -n 3 demo/words.txt > dist/three.txt
dist/trim_words dist/session.wav dist/three.txt dist/three
```
```text
trim_words: found 4 groups for 3 words, so nothing was saved
  at 1.0 s, takes: 3, word: thanta
  at 5.3 s, takes: 3, word: t'anta
  at 9.9 s, takes: 3, word: misk'i
  at 14.6 s, takes: 3, word: (none)
trim_words: a pause of 1576 ms started a new word
```
`--list` shows every take, and saves nothing. It exits with 0 even for a wrong count or uneven groups.

```sh
dist/trim_words --list dist/session.wav dist/three.txt dist/three
```
```text
at_s      start_s   end_s     entry     word      use       snr_db    clipped   knock
1.24      0.99      1.50      1         thanta    spare     32        0         0
2.33      2.08      2.59      1         thanta    chosen    40        0         0
3.42      3.17      3.68      1         thanta    spare     35        0         0
5.58      5.26      5.91      2         t'anta    spare     51        2550      0
6.80      6.48      7.12      2         t'anta    spare     32        0         0
8.02      7.70      8.34      2         t'anta    chosen    39        0         0
10.24     9.92      10.56     3         misk'i    chosen    28        0         0
11.46     11.14     11.78     3         misk'i    spare     24        0         0
12.68     12.36     13.00     3         misk'i    spare     26        0         0
14.96     14.58     15.34     -         -         spare     32        0         0
16.30     15.72     16.88     -         -         spare     25        0         0
17.64     17.26     18.02     -         -         chosen    34        0         0
```
The times are the middle, start and end of each take's speech. Listen, and copy `at_s` into a correction for
each take that's wrong. List it again with the corrections to check them, or save it.

```sh
cat > dist/fixes.txt <<END
# Testing the microphone.
drop 1.24
drop 2.33
drop 3.42
pick 6.80  # Its breath is clearer.
END
dist/trim_words --corrections dist/fixes.txt dist/session.wav dist/three.txt dist/three
```
```text
file      word      take      start_s   end_s     snr_db    gain_db   clipped   knock
0001.wav  thanta    2/3       6.38      7.22      32        +0.9      0         0
0002.wav  t'anta    1/3       9.82      10.66     28        +4.8      0         0
0003.wav  misk'i    3/3       17.16     18.12     34        -1.2      0         0
```

| Line | Meaning |
|-|-|
| `drop 83.25` | The take at that many seconds is no reading. It's in no group, isn't counted and has no say in the choice |
| `split 83.25` | It starts a new word, whatever the pause |
| `join 83.25` | It's the same word as the kept take before it, whatever the pause |
| `pick 83.25` | It's used for its word, even if it's noisier, doubtful or knocked |
| `skip 7` | The word list's seventh entry wasn't read. It gets no row or file, an old file of its name is left alone, and the others keep their numbers |

Their order and any repeats don't change what's saved. Blank lines, and anything from a `#` on, are ignored.

The pause between two kept takes is the longest of the pauses between them. The word pause is learned from
those alone, and splits and joins don't change it. The count and uneven groups are judged as corrected.

A bad correction is refused for the first of these reasons that applies to any of them:
1. **No take:** it isn't inside any take's speech.
2. **Conflict:** it splits, joins or picks a dropped take, joins a take that's also split, or joins the first
   kept take.
3. **Second pick:** an earlier pick names another take of the same group.
4. **Clipped pick:** it picks a clipped take, and its group has an unclipped one.

For one of those, a line that it can't understand or a skip of no entry, the caller gives the line's number
and the reason, saves nothing and exits with 1.

## Call it from C
Pass `wordtrim_trim` the samples and the number of words that you expect. The generated wordtrim.h describes each
field.

```c
#include "wordtrim.h"
#include <stdio.h>

bool print_words(int16_t *samples, size_t size, int rate, int word_count) {
  wordtrim_Settings settings = wordtrim_default_settings();
  wordtrim_CorrectionSlice corrections = {NULL, 0};
  wordtrim_WordListOrProblem result =
      wordtrim_trim((wordtrim_MutableI16Slice){samples, size}, rate, word_count, &settings, corrections);
  if (result.kind != wordtrim_WordListOrProblem_ok) return false;  // result.failed says why.

  for (size_t at = 0; at < result.ok.size; at++) {
    wordtrim_Span bounds = result.ok.data[at].chosen.bounds;
    printf("save samples %lld up to %lld\n", (long long)bounds.start, (long long)bounds.end);
  }

  wordtrim_drop_WordList(&result.ok);
  return true;
}
```
`wordtrim_survey` returns every take and group, and changes nothing. Use it to see why a session was refused.

Both take a list of [corrections](#correct-a-session). Each names a take by any sample inside its `speech`, as in
`{.action = wordtrim_Action_drop, .sample = 54684}`. A bad one fails with `bad_correction`, after a bad rate or
setting and ahead of a wrong count. That gives the `reason`, and the `position`, from 0, of the first correction
with that reason. A survey still has every take, and `is_dropped` says which were dropped. A group's `takes` runs
from its first take to its last, so pass over any dropped one between them, as its `take_count` does.

A wrong count fails with `wrong_group_count`. Uneven groups fail with `uneven_groups`, but only if nothing else is
wrong. That gives the positions, from 0, of the first group with one take (`single`) and of the first with five or
more (`crowded`).

## How takes are found and chosen
**A take is a voice, with the faint sounds around it.** A sound with no pitch anywhere in it is no take, but a
breath within 250 ms of a word stays with that word. A sound has a pitch if any 60 ms of it nearly repeats itself,
as a whole or in its lowest harmonics. One that could be either a voice or a noise is taken for a voice, so a hoarse
speaker is found even under a breath that's as loud, unless the voice is [very rough](#finding-takes). An unstressed
syllable, up to 10 dB below the stressed one, is kept with its consonants however far it is from the stress, and
however loud the other words are.

**Pauses may be silenced.** If an editor or a noise gate sets all of the pauses to zeros, or only some, the groups
stay the same, and each word stays whole.

**The take with the best score is chosen, unless it's clipped or doubtful.** A take is doubtful if it's much shorter
or longer than the others, or if its speech comes within 250 ms of an end of the recording, where it may have lost a
pop. It's only saved if it's picked, or there's no better. NOTES.md gives the exact order.

**Noise lowers the score.** It's measured in the pauses around a take, or as a floor that lasts from 150 ms before
its vowels until 150 ms after them. The word's own hissed or breathed consonants, of up to 250 ms at each end, don't
count. So a floor is only noise if it goes on for about 300 ms at one end, or fills a *closure*, which is a silence
inside a word where the mouth or the throat is closed.

**A knock takes 20 dB off the score,** and sets its take's `has_knock`. A knock is any 20 ms of a take's speech, of
any pitch, that's 5 dB above its loudest vowel. One in the pause before a take counts too, if the opening pop or
breath was trimmed off as the knock's echo. A vowel here is any sound that holds steady, within 3 dB for 55 ms, or
else the level that the take keeps up for more than 120 ms in all (in a short word, for two fifths of its voice).
So a steady stressed vowel of 80 ms or more is no knock, and nor is a word's own steady breath. If a knocked take
is used anyway, it's leveled by its vowels, as far as the knock's peak allows, and the knock stays in.

**A pop is no knock.** It's a sound of up to about 10 ms between two quieter moments, and up to about 15 dB above
the loudest vowel. A very strong pop, about 8 dB or more above that vowel, could be a click, so it's left out of
its take's score and its level. A weaker one counts toward both.

## What's proved
These hold for every call that returns, whatever the samples and the corrections are. They're about the takes
that were detected. They don't say that a take is a reading, or that it has the whole word.

Boundaries:
- Takes never overlap, padding included, and lie inside the recording. Each one's `voiced` is inside its
  `speech`.
- A take keeps `padding_ms` on each side, but never passes the middle of a pause or an end of the recording.
  It keeps more only to reach `min_length_ms`, and then just enough, shared as [described](#short-words).
  If there isn't room for that, it keeps all that there is within those limits.
- A minimum length changes no take's speech, and moves no take's start later or its end earlier. It can still
  change which take is chosen, or get a pick refused.

Groups and corrections:
- Each kept take is in exactly one group. A new group starts at every split, at every pause of the survey's
  `word_pause_ms` or more that isn't joined, and nowhere else. If you set that pause, yours is the one used.
  A pause runs from one take's speech to the next's, and the longest between two kept takes counts.
- If `survey` succeeds, every correction is obeyed, and no take is dropped without one.
- No correction changes any take's boundaries or measurements.
- A dropped take is never counted or chosen. None of its samples is changed, or lies inside a word's `bounds`.

The saved words:
- Each word is the take that `survey` calls its group's best. `take_number` is its place among the group's kept
  takes, and `take_count` is how many those are.
- Every clipped sample of a take is counted, padding included. A clipped take is chosen only if every kept take
  in its group is clipped.
- No fade touches detected speech or the inner half of the padding: each sample there is the old one times
  that word's gain, rounded. The outer half fades in a straight line to zero, give or take rounding.
- No sample of a chosen take ends up above -1 dB, and no sample outside those takes is changed.

Refusals:
- With a valid rate and settings, `survey` fails only with `bad_correction`, and never if it's given none.
- `trim` succeeds exactly when `survey` does, there are as many groups as words, and the groups aren't uneven or
  `accept_uneven` is on. They're uneven if one has a single take and another has five or more.
- If `survey` fails, `trim` reports the same problem. If `trim` fails, no sample is changed.
- `uneven_groups` is reported only if the rate, the settings, the corrections and the count are right, and it
  gives the first group of each kind.

Two rules are proved only in part:
- **The cleanest take is chosen.** Given each take's score, and which takes are too long or too short, the ranking
  is proved to follow the order in NOTES.md. Working those out, and that `survey` uses the winner, are only tested.
- **A bad correction is refused for the right reason.** The check for each of the four reasons is proved to find
  the first correction that has it. Which reason and position `survey` reports, and that it refuses no good list,
  are only tested. So is that a dropped take has no say in the choice, and that order and repeats don't matter.

## What's only tested
Finding the speech with its soft syllables and faint consonants, telling a voice from a breath, finding knocks,
estimating noise, learning the word pause, the level that's reached, that the minimum length changes no grouping
or signal-to-noise score, and the settings' defaults and ranges are only tested, as is the C caller. **The tests
use synthetic speech,** at many paces and pitches, with stress, consonants in narrow bands, hiss, hum, rumble,
echo, breaths, silenced pauses and knocks, but no recording of a real speaker.

Indexes and arithmetic that aren't proved safe are checked at run time. A failed check, or running out of
memory, aborts the process unless the call is inside `wordtrim_TRY`.

## Limits
### Finding takes
- A reading that's very rough all the way through, or creaks below about 55 Hz, may have no pitch, and so be no
  take. With a synthetic voice at 100 Hz, none of 360 readings was lost when its periods varied by 4%, and 88 were
  when they varied by 8%. A whispered word is no take either.
- A very strong, low pop that runs straight into a vowel of about 100 ms or less can hide that vowel. If the word
  has no other, or only much softer ones, its take isn't found.
- Noise can repeat by chance, and more often the lower and narrower it is. Of breaths that are an octave wide and
  last up to 600 ms, under 1% pass for a take around 800 Hz, and up to half around 400 Hz. So can a knock that
  rings, or a sigh with some voice in it. `take_count` shows that.
- A take isn't divided at a breath or a click, so one in a pause of up to 600 ms joins two readings. If all three
  are joined, they're saved as one word.
- In a room with a strong echo, takes run together unless there's a second between them.
- A noise that's as loud as a faint vowel joins all the takes that it runs across, if it's too brief to pass for
  the room.
- A knock can split a take, join two or pass for one, which `take_count` shows.

### Keeping faint sounds
- A pop, a breath or an unstressed syllable has to be 6 dB above a room's hiss or rumble, or 12 dB above a noise in
  its own low band, such as a fan's. A high sound only has to be above the hiss, not the rumble.
- A pop is lost across a closure of over 250 ms, and consonants are kept for only 600 ms from a vowel.
- The very edge of a breath can fall outside `speech`, which is why the inner half of the padding isn't faded.
- In a room with an echo, a weak, low consonant can pass for the echo of the vowel before it. It can then be
  trimmed off, or a word such as *ruqt'u* can be split in two, which `take_count` shows.
- The room's noise is found if words last up to 3 s, and pauses 400 ms or more. With less pause than that,
  a long word's faint consonants can pass for noise.
- A loud knock just before a word can take its opening pop or breath with it.

### Grouping and choosing
- Words that have shifted aren't caught unless one group has a single take and another has five or more. Groups of
  2, 2, 3 and 6 takes, for instance, are saved.
- A sound that could be either a noise or a consonant is taken for a consonant, so its take can win. That's a rustle
  that starts and ends with the word, or only touches it, or outlasts a word with no closure between its vowels,
  like *mama*, by less than 300 ms.
- The exception is a word like *hahah*, whose breaths can look just like a filled closure if they're as low as the
  voice. They then count as noise.
- A strong *s* between two vowels, within 15 dB of them, is averaged with them, so drawing it out can cost 1 or 2 dB.
- A word's own strong breath counts toward its length, so if noise hides that breath in two takes, the one clean
  take can seem too long, and lose.
- A reading that stops a syllable short isn't doubtful if it's over 2/3 as long as the others, so it can win.

### Finding knocks
These knocks are missed, so their take can still win:
- One that's less than 5 dB above the loudest vowel over 20 ms, even if it lands on a softer one. It counts
  as a vowel, and raises the level a little.
- A click outside the loudest vowel that's as short as a pop, and no louder than one. It moves the score by
  up to about 3 dB. Like a pop, it can count toward the level if it isn't very strong, and then leaves a
  brisk word up to about 5 dB soft.
- One that holds steady as a vowel does, for about 40 ms or more, however loud it is. It passes for the
  stressed vowel, and sets the level. So can a low thump that lands on a vowel of nearly its own pitch and
  blends with it.
- Some that die away by less than about 16 dB in 40 ms, and a few that are quicker, as the table below shows.
- One in a pause, too far from the word to be part of its speech or to hide its opening.
- One just before a word that passes for a take, or for a vowel of the take before. The word's opening pop
  or breath can go with it, and `has_knock` stays false.

Low noise swells and dips by chance, so a knock of it can seem steady, or as short as a pop, however it
dies away. This is how many are missed of those in a band around 80, 150 or 400 Hz, taken together, that start
inside a word and are 12 dB above its vowels over their loudest 20 ms. Slower ones are missed more often, and
so are quicker ones, which become clicks.

| Fall in 40 ms | 6 dB | 8 dB | 12 dB | 16 to 24 dB |
|-|-|-|-|-|
| Missed, at most | 20% | 10% | 3% | 2% |

A sound that's as loud as a knock and never holds steady is taken for one. That can be a breath, the echo of
a take that was over 20 dB louder, or a stressed vowel of about 80 to 100 ms that swells or fades all the way
through. That vowel's level can then be measured 7 dB too low.

### Reaching the level
- In a quiet room, a word with a very strong pop is saved no more than 1.5 dB softer or 2 dB louder than with a weak
  pop, unless the pop's peak would pass -1 dB. In noise or an echo it can be up to about 4 dB louder.
- A pop just under that strength still counts toward the level, and can leave a brisk word up to about 4 dB soft.
  One that's taken for a knock has a knock's limits.
- A knock in a word with a stressed vowel, or only one, can leave the level about 2 dB off. If it hides most of that
  vowel, the level can be off by 5 dB or as much as the stress, and rarely by more, up to about 10 dB.

### Edited recordings
- If silencing leaves no pause to hear the room in, what remains at a pause's ends counts as speech. Two takes may
  then be joined unless each silence is at least 300 ms long, and a `word_pause_ms` that you set has to allow for
  the shorter pauses. A scrap of a humming room between two silences can then pass for a take, too.
- A dithered silence passes for a very quiet room, so a word between two of them can keep up to 600 ms of the real
  room on each side, and its takes can run together.
- If a session was turned down after it clipped, as by normalizing, the clipping isn't found unless `clip_level` is
  lowered to match. The C caller can't set that.

### The minimum length
- Like any padding, what the minimum adds can take in a noise from the pause. If that's clipped, so is the take,
  and another may be chosen or a pick refused. If it's loud, its peak can leave the word softer, with `knock` at 0.
- A side stops at the middle of a pause even beside a spare or a dropped take. With 750 ms between takes, a middle
  take of *huk* stops at about 1,100 ms, whatever is asked for.

## Where things are
- wordtrim.stet has the library's calls and their claims, and hosts/c/ has the C caller.
- In src/, speech.stet finds the speech, score.stet scores it, and takes.stet makes takes of it. arrangement.stet
  groups those, choice.stet ranks them, and finish.stet levels and fades the winners.
- src/thresholds.stet has the thresholds that several modules share. The others are at the top of their modules.
- test/ has a file of tests for each subject, and test/helpers.tests shows how they build a session in the synthetic
  voice of demo/studio.stet. `stet test --scripts` runs them all, with the C caller's, and `stet prove` proves the
  claims.

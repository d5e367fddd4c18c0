# Reviews

## 2027-01-08, of ea2caef
Four bugs, all in finding and choosing takes. None is in a proved rule.

Tried, with synthetic sound only:
- 160,000 random signals, rates and settings from C, with a minimum length and without. None panicked, and the
  minimum changed no count of groups, score or knock.
- 300 sessions from an independent voice synthesizer, at 70 to 380 Hz and 8 to 22 kHz. Every take was found whole
  and grouped rightly. Also breaths, fans, passing noise, silenced pauses, echo and recordings that are cut off.
- The caller, with odd values of `--min-length`, corrections with mixed line ends, a UTF-16 word list, a WAV that's
  cut short or piped, a file that can't be written, and its own output as input. Each was handled or refused.
- 7.75 hours and 6,000 words, with a minimum of 10,000 or with 12,000 corrections. Each took about 20 s.

### Bugs
The inputs use demo/studio.stet at 16 kHz with seed 1, `add_room` and the default settings. Words are at -20 dB
unless a level is given. A *breath* is `noise_in(Band { center_hz: 800.0, octaves: 1.0 }, …)`.

1. **A take that the recording cuts off is chosen, without its pop.**
   - Input: *t'anta* at -18, -20 and -20 dB, each followed by 750 ms. Remove the first 40 ms, so that the
     recording starts just after the first pop.
   - Right: take 2 or 3, which are whole. NOTES.md says that a take that touches an end of the recording loses, and
     SPEC.md is about keeping that pop.
   - Got: take 1 of 3, from 0 to 690 ms, which says *anta*. Nothing marks it for a listener. The same happens at
     the other end: with *huk* at -20, -20 and -18 dB, and the last 30 ms of the word removed, *hu* is chosen.
2. **A breath by itself is a take, and can be chosen as the word.**
   - Input: 1 s, *tanta* three times at -2 dB (clipped), each followed by 750 ms, a breath of 300 ms at -22 dB, and
     1.5 s.
   - Right: three takes, and the least clipped one. NOTES.md says "A click, a breath or a whispered word by itself
     isn't a take."
   - Got: four takes, and the breath (4,610 to 5,135 ms) is chosen, with no clipped samples and none of the word.
     Only `take_count` shows it. With the words at -20 dB and the breath at -40, it's still a fourth take.
   - Other noise does the same. A hiss at -45 dB for 3.6 s, over three takes of *huk* 750 ms apart in a room at
     -68 dB, was saved with them as one take of 3.8 s, with a score of 46 dB, as if there were no noise.
3. **The only clean take loses to a noisy one, though all three were read alike.**
   - Input: 6 s, then three times a breath of 130 ms at -35 dB, *uk* and 1 s, and then 6 s. A fan (`add_hiss` at
     -40 dB) runs from 700 ms after the first reading to the end.
   - Right: take 1, which scores 33 dB against 19 and 19. It's as long as the others, and isn't clipped, knocked or
     cut off.
   - Got: take 3 of 3, with nothing to mark it. A noisy take won with three of seeds 1 to 5. With no fan at all, 3
     of the 900 words from the other synthesizer passed over a take that was just as long and about 3 dB cleaner.
4. **A word between two silenced pauses isn't trimmed, if the silence was dithered.**
   - Input: 2 s, then *tanta*, *huk* and *tanta*, three times each, with 750 ms between takes and 2 s between words.
     In the middle second of both word pauses, `mute` and then `add_hiss` at -96 dB. That's what an editor leaves
     after silencing two coughs and exporting with dither.
   - Right: *huk* at about 610 ms, as with exact zeros. NOTES.md says that the room's noise is found if words last up
     to 3 s and pauses 400 ms or more.
   - Got: the room counts as speech, and *huk* is 1,355 ms long (8,885 to 10,240), with nothing to mark it. In like
     sessions, takes 500 ms apart ran together, and a word pause of 1,500 got the session refused.

### For the owner to decide
README.md or NOTES.md names each of these gaps. Each was seen, and the caller exits with 0.
- **Should a knock that only the minimum length takes in count against its take?** With a soft speaker and an
  unclipped knock 350 ms after the best take, `--min-length 1500` saves the knock, and the word is 13.6 dB softer
  than without the option. `knock` and `clipped` are 0, and the other two takes were clean.
- **Should the minimum length stop short of a clipped click?** If the other takes are clipped, the one clean take
  is saved with the click in it. `clipped` shows that.
- **Should a word stop at the middle of the pause beside a spare take?** At the advised 750 ms between takes, a
  middle take of *huk* stops at 1,090 ms, even if 1,500 is asked for and either other take would reach it.
- **Should a fading, stressed vowel count as a knock?** One of 100 ms that fades by 12 dB does, if the other vowel is
  10 dB softer, and its level is measured 7 dB too low. README.md allows that at "about 80 ms", and rule 9 of NOTES.md
  rules it out from 80 ms. It happened to 6 of 600 drawn words, with vowels of 80 to 104 ms.
- Settled before, and still so:
  - Groups of 3, 2, 2, 3 and 6 takes put two words under the wrong entries.
  - Clicks in pauses of 500 ms get three readings saved as one word.
  - A take with a rustle that lasts just as long as the word can win.
  - A steady thump of 56 ms wins, with `knock` at 0, and leaves its word 13 to 14 dB soft.

## 2027-01-08, a second review, of ca23d23
Four more bugs. Two cut off part of a word, and two choose the wrong take. None is in a proved rule.

Tried, with synthetic sound only, from demo/studio.stet and a formant synthesizer:
- Long, stressed words in noise and after a louder speaker, consonants that vary from take to take, a noise gate
  with a threshold and a hold, and sessions with only some pauses silenced. These gave the bugs.
- Voices of 55 to 650 Hz, rates up to 384 kHz, DC offsets, inverted samples, and hum of 15 to 60 Hz over one take.
  None gave a wrong take.
- 3,000 sessions of 2 to 61 words, with pauses that vary or drift. 2,635 were grouped rightly, and 362 had a wrong
  count, none of them with its two kinds of pause 1.5 times apart. Three had the right count with wrong groups,
  which `take_count` shows.
- Eight threads trimming at once, an empty buffer, extreme counts and positions, WAVs with extra chunks or wrong
  sizes, odd word lists, and a word's file that's a link to the session. No bug.

### Bugs
The inputs use demo/studio.stet at 16 kHz, `add_room` and the default settings. Each starts with 1 s of pause, and
each take is followed by 750 ms, unless a pause is given. The figures are for seed 1, and seeds 2 to 5 fail alike.

1. **A long, soft word is saved without its first syllable, even when another take is whole.**
   - Input: *t'antakunamanta* with `Manner { stressed: 4, drop_db: 10.0 }`, at -30, -36 and -36 dB.
   - Right: take 1. It's found whole (990 to 2,645 ms), lasts as long as the other readings, and scores 19 dB
     against 14 and 14.
   - Got: take 2 of 3, saved from 3,850 ms though it starts at 3,390. It says *akunamanta*, and nothing marks it.
   - It happens in a very quiet room too. Use `add_hiss` at -80 dB in place of `add_room`. Read three words of
     *tanta* at -12 dB, three takes each and 3 s after each word, and then the long word three times at -34 dB. It's
     saved from 19,370 ms though it starts at 18,910. Without the loud words, it's whole.
   - That pop is 18 dB above the hiss, so none of the three limits in rule 1 of NOTES.md applies. NOTES.md does keep
     faint sounds for only 600 ms from a vowel, but what's lost here includes a vowel 34 dB above the hiss.
2. **If an editor has silenced the pauses of only some words, a breathy consonant is trimmed off.**
   - Input: ten words at -20 dB, three takes each and 2 s after each word. The first five are *tanta*, and then come
     *mama*, *wawa*, *qhari*, *nina* and *sara*. `mute` the whole pause after each of the last 12 takes.
   - Right: all of *qhari*, as without the muting, by rule 1 of NOTES.md.
   - Got: take 1 of 3, which starts at 35,490 ms, has its speech from 35,630 and is saved from 35,530. The pop is
     gone, over half of the breath is cut or faded, and nothing marks it.
   - If 20 ms is left at each end of those pauses, the session is refused with 6 groups for 10 words. With 50 ms
     left, it's right.
3. **Behind a noise gate, the noisiest take can win, and so can a knocked one.**
   - Input: *thanta* twice at -14 dB with `consonant_ms: 180`, and then at -28 dB with `consonant_ms: 100`. `mute`
     everything but the takes and the 200 ms after each, as a gate with that hold does.
   - Right: take 1 or 2, which are 14 dB further above the same room. Without the gate, the scores are 40, 40 and 26.
   - Got: scores of 43, 43 and 65, so take 3 of 3, with nothing to mark it.
   - With levels of -20, -20 and -23 dB, and `add_knock` at 150 Hz from 130 to 250 ms into take 3, the knocked take
     wins, by 51 to 37 and 37. `has_knock` shows it, but NOTES.md says that it loses.
   - With the other synthesizer, a gate at -48 dB and consonants of 100 to 180 ms, a take that was 4 or 8 dB softer
     won 40 of 240 words, and a knocked one won 12 of 240. Without the gate, neither ever won.
4. **A word that starts and ends with a hissed sound is scored as noisy when it's read carefully.**
   - Input: *saras* twice at -12 dB with `consonant_ms: 180`, and then at -24 dB with `consonant_ms: 130`.
   - Right: take 1 or 2, which are 12 dB further above the same room. NOTES.md says that "weak consonants don't make
     a take cleaner". *Sara*, read in the same way, scores 43, 42 and 31.
   - Got: scores of 29, 29 and 30, so take 3 of 3, with nothing to mark it.
   - With the other synthesizer, and the last *q* as a fricative, *sumaq* and *hamuq* lose 12 to 15 dB once their
     consonants last 160 ms, and a take that's 8 dB softer wins.

### For the owner to decide
README.md or NOTES.md gives the rule behind each of these. Each was seen, with three takes and nothing to mark it.
- **Should an ejective keep its pop across a closure of over 250 ms?** With *t'anta* at -20, -20 and -18 dB, and
  closures of 200, 200 and 280 ms, take 3 is saved as *anta*. Rule 1 doesn't name that limit.
- **Should a reading that stops a syllable short lose to two whole ones?** *Yachachi* was chosen over two readings
  of *yachachikuq* at the same level. It's over 2/3 of their length, so it isn't doubtful.
- **Should clipping be found in a session that was turned down afterward?** At -1 dB, as after normalizing, a take
  that had 323 clipped samples beats two clean ones, with `clipped` at 0. The library has `clip_level` for that,
  but the C caller can't set it.

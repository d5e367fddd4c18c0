# Notes

## Open questions
- **What do the samples look like?** The spec doesn't say. They're one channel of 16-bit PCM, so the
  C tool has to convert a 24-bit or stereo recording first.
- **What if every take of a word is clipped?** The least clipped one is used, and its count of
  clipped samples tells the tool to ask for the word again.
- **Does a word need exactly three takes?** No. Speakers stumble and repeat themselves, so only the
  number of groups has to match.

## Rules that must always hold
1. A breathy or popped consonant is never trimmed off its word.
2. Takes never overlap.
3. Fades touch only the padding, never the detected speech.
4. A clipped take is never preferred to a clean one.
5. If the number of groups differs from the number of words, no sample is changed.
6. Nothing outside the chosen takes is changed.
7. Evening out the levels never makes a word clip.

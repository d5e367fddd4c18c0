// Reads and writes WAV files of one channel of 16-bit PCM.
#ifndef WAV_H
#define WAV_H
#include <stdbool.h>
#include <stddef.h>
#include <stdint.h>

typedef struct {
  int16_t *samples;
  size_t size;
  uint32_t rate;
} Wav;

// Returns NULL, and then the caller frees `samples`, or else a message that says what's wrong.
const char *wav_read(const char *path, Wav *wav);

// Returns false if the file couldn't be written, and sets errno.
bool wav_write(const char *path, Wav wav);
#endif

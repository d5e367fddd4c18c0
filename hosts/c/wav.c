#include "wav.h"
#include <errno.h>
#include <stdio.h>
#include <stdlib.h>
#include <string.h>

_Static_assert(__BYTE_ORDER__ == __ORDER_LITTLE_ENDIAN__, "numbers are copied in WAV's byte order");

enum { pcm = 1, extensible = 0xfffe };

typedef struct {
  char name[4];
  uint32_t size;
} Chunk;

typedef struct {
  uint16_t encoding, channels;
  uint32_t rate, bytes_per_second;
  uint16_t bytes_per_sample, bits;
} Format;

// An extensible format is followed by this, which has the true encoding.
typedef struct {
  uint16_t size, valid_bits, channel_mask[2], encoding;
} Extension;

static bool read_format(FILE *file, Format *format) {
  if (fread(format, sizeof *format, 1, file) != 1) return false;
  if (format->encoding != extensible) return true;

  Extension extension;
  if (fread(&extension, sizeof extension, 1, file) != 1) return false;
  format->encoding = extension.encoding;
  return true;
}

static const char *read_samples(FILE *file, Format format, size_t bytes, Wav *wav) {
  if (format.encoding != pcm || format.channels != 1 || format.bits != 16) {
    return "it isn't one channel of 16-bit PCM";
  }

  *wav = (Wav){malloc(bytes + 1), bytes / 2, format.rate};  // malloc(0) may return NULL.
  if (!wav->samples) return "it doesn't fit in memory";
  if (fread(wav->samples, 2, wav->size, file) == wav->size) return NULL;
  free(wav->samples);
  return "it's cut short";
}

static const char *read_chunks(FILE *file, Wav *wav) {
  char header[12];
  if (fread(header, sizeof header, 1, file) != 1 || memcmp(header, "RIFF", 4) != 0 ||
      memcmp(header + 8, "WAVE", 4) != 0) {
    return "it isn't a WAV file";
  }

  Format format = {0};
  for (Chunk chunk; fread(&chunk, sizeof chunk, 1, file) == 1;) {
    if (memcmp(chunk.name, "data", 4) == 0) return read_samples(file, format, chunk.size, wav);

    long next = ftell(file) + chunk.size + chunk.size % 2;
    if (memcmp(chunk.name, "fmt ", 4) == 0 && !read_format(file, &format)) break;
    if (fseek(file, next, SEEK_SET) != 0) return strerror(errno);
  }

  return "it's cut short";
}

const char *wav_read(const char *path, Wav *wav) {
  FILE *file = fopen(path, "rb");
  if (!file) return strerror(errno);
  const char *problem = read_chunks(file, wav);
  fclose(file);
  return problem;
}

bool wav_write(const char *path, Wav wav) {
  uint32_t bytes = (uint32_t)(2 * wav.size);
  struct {
    Chunk riff;
    char kind[4];
    Chunk format_chunk;
    Format format;
    Chunk data;
  } header = {
      {"RIFF", 36 + bytes}, "WAVE", {"fmt ", 16}, {pcm, 1, wav.rate, 2 * wav.rate, 2, 16},
      {"data", bytes},
  };

  FILE *file = fopen(path, "wb");
  if (!file) return false;
  bool is_written = fwrite(&header, sizeof header, 1, file) == 1 &&
                    fwrite(wav.samples, 2, wav.size, file) == wav.size;
  return fclose(file) == 0 && is_written;
}

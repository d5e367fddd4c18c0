// Saves the best take of each word in a session as 0001.wav, 0002.wav and so on, and prints a table
// of them. The word list has one word on each line.
#include "wav.h"
#include "wordtrim.h"
#include <err.h>
#include <errno.h>
#include <limits.h>
#include <math.h>
#include <stdio.h>
#include <stdlib.h>
#include <string.h>
#include <sys/stat.h>

typedef struct {
  char **words;
  size_t size;
} WordList;

static WordList read_word_list(const char *path) {
  FILE *file = fopen(path, "r");
  if (!file) err(1, "%s", path);

  WordList list = {0};
  char *line = NULL;
  for (size_t capacity = 0; getline(&line, &capacity, file) >= 0;) {
    char *text = strncmp(line, "\xef\xbb\xbf", 3) == 0 ? line + 3 : line;  // A byte order mark.
    for (char *word = strtok(text, "\r\n"); word; word = strtok(NULL, "\r\n")) {
      // A tab would shift the table's columns.
      for (char *tab = word; (tab = strchr(tab, '\t'));) *tab = ' ';
      if (word[strspn(word, " ")] == 0) continue;
      list.words = realloc(list.words, (list.size + 1) * sizeof *list.words);
      if (!list.words || !(list.words[list.size++] = strdup(word))) err(1, "%s", path);
    }
  }

  if (ferror(file)) err(1, "%s", path);
  free(line);
  fclose(file);
  return list;
}

static double group_start_s(const wordtrim_Survey *survey, size_t at, Wav session) {
  return (double)survey->takes.data[survey->groups.data[at].takes.start].speech.start / session.rate;
}

// Lists the groups beside the words, so that someone can find where the two part ways. If they're
// uneven, it first names the two that show it.
static void show_groups(Wav session, WordList list, const wordtrim_Settings *settings,
                        const wordtrim_UnevenGroups *uneven) {
  wordtrim_I16Slice samples = {session.samples, session.size};
  wordtrim_SurveyOrProblem result = wordtrim_survey(samples, session.rate, settings, (wordtrim_CorrectionSlice){0});
  if (result.kind != wordtrim_SurveyOrProblem_ok) abort();  // `trim` accepted the same arguments.

  wordtrim_Survey *survey = &result.ok;
  if (uneven) {
    size_t single = (size_t)uneven->single, crowded = (size_t)uneven->crowded;
    warnx("%s at %.1f s has one take, and %s at %.1f s has five or more", list.words[single],
          group_start_s(survey, single, session), list.words[crowded],
          group_start_s(survey, crowded, session));
  }

  for (size_t at = 0; at < survey->groups.size; at++) {
    wordtrim_Span takes = survey->groups.data[at].takes;
    fprintf(stderr, "  at %.1f s, takes: %d, word: %s\n", group_start_s(survey, at, session),
            (int)(takes.end - takes.start), at < list.size ? list.words[at] : "(none)");
  }

  if (survey->word_pause_ms.is_some) {
    warnx("a pause of %lld ms started a new word", (long long)survey->word_pause_ms.value);
  }

  wordtrim_drop_Survey(survey);
}

static void explain(wordtrim_Problem problem, Wav session, WordList list,
                    const wordtrim_Settings *settings) {
  switch (problem.kind) {
  case wordtrim_Problem_bad_sample_rate:
    warnx("a sample rate of %u isn't supported", session.rate);
    break;
  case wordtrim_Problem_bad_settings:
    warnx("WORD_PAUSE_MS has to be positive");
    break;
  case wordtrim_Problem_wrong_group_count:
    warnx("found %lld groups for %zu words, so nothing was saved",
          (long long)problem.wrong_group_count, list.size);
    show_groups(session, list, settings, NULL);
    break;
  case wordtrim_Problem_uneven_groups:
    warnx("words may have shifted to the wrong entries, so nothing was saved");
    show_groups(session, list, settings, &problem.uneven_groups);
    warnx("if you've listened and the words are right, pass --accept-uneven first");
    break;
  case wordtrim_Problem_bad_correction:
    abort();  // None was given.
  }
}

typedef struct {
  char name[32], path[PATH_MAX];
} WordFile;

static WordFile word_file(const char *folder, size_t at) {
  WordFile file;
  snprintf(file.name, sizeof file.name, "%04zu.wav", at + 1);
  if (snprintf(file.path, sizeof file.path, "%s/%s", folder, file.name) >= PATH_MAX) {
    errx(1, "%s: its name is too long", folder);
  }

  return file;
}

// Recorders number their files too, so a word's file could be the recording itself.
static bool spares_session(const char *session_path, const char *folder, size_t word_count) {
  struct stat session, target;
  if (stat(session_path, &session) != 0) err(1, "%s", session_path);

  for (size_t at = 0; at < word_count; at++) {
    WordFile file = word_file(folder, at);
    if (stat(file.path, &target) == 0 && target.st_dev == session.st_dev && target.st_ino == session.st_ino) {
      warnx("%s is the session, so nothing was saved", file.path);
      return false;
    }
  }

  return true;
}

static void save_words(wordtrim_WordList words, Wav session, WordList list, const char *folder) {
  if (mkdir(folder, 0777) != 0 && errno != EEXIST) err(1, "%s", folder);

  puts("file\tword\ttake\tstart_s\tend_s\tsnr_db\tgain_db\tclipped\tknock");
  for (size_t at = 0; at < words.size; at++) {
    wordtrim_Word word = words.data[at];
    wordtrim_Span bounds = word.chosen.bounds;
    WordFile file = word_file(folder, at);
    Wav clip = {session.samples + bounds.start, (size_t)(bounds.end - bounds.start), session.rate};
    if (!wav_write(file.path, clip)) err(1, "%s", file.path);
    printf("%s\t%s\t%d/%d\t%.2f\t%.2f\t%.0f\t%+.1f\t%lld\t%d\n", file.name, list.words[at],
           (int)word.take_number + 1, (int)word.take_count, (double)bounds.start / session.rate,
           (double)bounds.end / session.rate, word.chosen.signal_to_noise_db,
           20 * log10((double)word.gain / wordtrim_unity_gain),
           (long long)word.chosen.clipped_samples, word.chosen.has_knock ? 1 : 0);
  }

  if (fflush(stdout) != 0 || ferror(stdout)) err(1, "standard output");
}

int main(int argc, char **argv) {
  wordtrim_Settings settings = wordtrim_default_settings();
  if (argc > 1 && strcmp(argv[1], "--accept-uneven") == 0) {
    settings.accept_uneven = true;
    argc--;
    argv++;
  }

  if (argc != 4 && argc != 5) {
    errx(2, "usage: trim_words [--accept-uneven] SESSION.wav WORDS.txt FOLDER [WORD_PAUSE_MS]");
  }

  if (argc == 5) {
    char *rest;
    settings.word_pause_ms = (wordtrim_IntOrNone){.is_some = true, .value = strtoll(argv[4], &rest, 10)};
    if (rest == argv[4] || *rest) errx(2, "WORD_PAUSE_MS has to be a whole number");
  }

  Wav session;
  const char *problem = wav_read(argv[1], &session);
  if (problem) errx(1, "%s: %s", argv[1], problem);
  WordList list = read_word_list(argv[2]);

  wordtrim_MutableI16Slice samples = {session.samples, session.size};
  wordtrim_WordListOrProblem result =
      wordtrim_trim(samples, session.rate, (int64_t)list.size, &settings, (wordtrim_CorrectionSlice){0});
  bool is_saved = false;
  if (result.kind == wordtrim_WordListOrProblem_ok) {
    is_saved = spares_session(argv[1], argv[3], list.size);
    if (is_saved) save_words(result.ok, session, list, argv[3]);
    wordtrim_drop_WordList(&result.ok);
  } else {
    explain(result.failed, session, list, &settings);
  }

  for (size_t at = 0; at < list.size; at++) free(list.words[at]);
  free(list.words);
  free(session.samples);
  return is_saved ? 0 : 1;
}

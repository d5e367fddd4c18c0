// Saves the best take of each word in a session as 0001.wav, 0002.wav and so on, and prints a table
// of them. The word list has one word on each line. With --list, it prints a table of every take
// instead, from which an editor can write a file for --corrections.
#include "wav.h"
#include "wordtrim.h"
#include <err.h>
#include <errno.h>
#include <limits.h>
#include <math.h>
#include <stdio.h>
#include <stdlib.h>
#include <string.h>
#include <sys/stat.h>

// What the command line asks for.
typedef struct {
  const char *session_path, *list_path, *folder;
  const char *corrections_path;  // It's NULL if there are none.
  bool only_lists;
  wordtrim_Settings settings;
} Arguments;

typedef enum { accept_uneven_option, corrections_option, list_option, min_length_option, no_option } Option;

static Option parse_option(const char *text) {
  static const char *const names[] = {[accept_uneven_option] = "--accept-uneven", [corrections_option] = "--corrections",
                                      [list_option] = "--list", [min_length_option] = "--min-length"};
  for (Option option = 0; option < no_option; option++) {
    if (strcmp(text, names[option]) == 0) return option;
  }

  return no_option;
}

static int64_t parse_min_length(const char *text) {
  bool is_number = text && *text && !text[strspn(text, "0123456789")];
  long long ms = is_number ? strtoll(text, NULL, 10) : 0;
  if (!is_number || ms > 10000) {
    errx(2, "--min-length needs a whole number of milliseconds from 0 to 10000");
  }

  return ms;
}

static _Noreturn void usage(void) {
  errx(2, "usage: trim_words [--accept-uneven] [--corrections FILE] [--list] [--min-length MS] "
          "SESSION.wav WORDS.txt FOLDER [WORD_PAUSE_MS]");
}

// Returns the next argument and moves past it, or returns NULL if there are no more.
static const char *next_argument(char ***rest) { return **rest ? *(*rest)++ : NULL; }

static const char *required_argument(char ***rest) {
  if (!**rest) usage();
  return next_argument(rest);
}

static wordtrim_IntOrNone parse_word_pause(const char *text) {
  char *rest;
  long long ms = strtoll(text, &rest, 10);
  if (rest == text || *rest) errx(2, "WORD_PAUSE_MS has to be a whole number");
  return (wordtrim_IntOrNone){.is_some = true, .value = ms};
}

// Reads the arguments after the program's name, as far as a NULL. Exits with 2 if they're wrong.
static Arguments parse_arguments(char **rest) {
  Arguments arguments = {.settings = wordtrim_default_settings()};
  bool is_given[no_option] = {false};
  for (Option option; *rest && (option = parse_option(*rest)) != no_option;) {
    if (is_given[option] && option == min_length_option) errx(2, "--min-length can be given only once");
    if (is_given[option]) usage();
    is_given[option] = true;

    rest++;
    if (option == corrections_option) arguments.corrections_path = required_argument(&rest);
    if (option == min_length_option) arguments.settings.min_length_ms = parse_min_length(next_argument(&rest));
  }

  arguments.settings.accept_uneven = is_given[accept_uneven_option];
  arguments.only_lists = is_given[list_option];
  arguments.session_path = required_argument(&rest);
  arguments.list_path = required_argument(&rest);
  arguments.folder = required_argument(&rest);

  const char *word_pause = next_argument(&rest);
  if (*rest) usage();
  if (word_pause) arguments.settings.word_pause_ms = parse_word_pause(word_pause);
  return arguments;
}

// Reads a text file a line at a time. A line ends at a line feed, a carriage return or the pair.
typedef struct {
  const char *path;
  FILE *file;
  char *buffer;  // The file as far as its next line feed.
  size_t capacity, filled, used;
  size_t line_count;
} LineReader;

typedef struct {
  char *text;     // It has no line end, and may be edited until the next line is read.
  size_t size;    // This is more than the text's length if the line has a zero byte.
  size_t number;  // From 1.
  bool follows_lone_return;
} Line;

static LineReader open_lines(const char *path) {
  FILE *file = fopen(path, "r");
  if (!file) err(1, "%s", path);
  return (LineReader){.path = path, .file = file};
}

// Returns false at the end of the file.
static bool read_line(LineReader *reader, Line *line) {
  if (reader->used >= reader->filled) {
    ssize_t filled = getline(&reader->buffer, &reader->capacity, reader->file);
    if (filled < 0 && !feof(reader->file)) err(1, "%s", reader->path);
    if (filled < 0) return false;
    reader->filled = (size_t)filled;
    reader->used = 0;
  }

  char *text = reader->buffer + reader->used;
  size_t size = 0;
  while (reader->used + size < reader->filled && text[size] != '\r' && text[size] != '\n') size++;
  *line = (Line){.text = text, .size = size, .number = ++reader->line_count, .follows_lone_return = reader->used > 0};
  reader->used += size + (strncmp(text + size, "\r\n", 2) == 0 ? 2 : 1);
  text[size] = 0;
  return true;
}

static void skip_to_line_feed(LineReader *reader) { reader->used = reader->filled; }

static void close_lines(LineReader *reader) {
  free(reader->buffer);
  fclose(reader->file);
}

static bool has_zero_byte(Line line) { return strlen(line.text) < line.size; }

static char *after_byte_order_mark(char *text) { return strncmp(text, "\xef\xbb\xbf", 3) == 0 ? text + 3 : text; }

typedef struct {
  char *word;
  size_t number;  // From 1. It stays the same when another entry is skipped.
} Entry;

typedef struct {
  Entry *entries;
  size_t size;
} WordList;

static WordList read_word_list(const char *path) {
  WordList list = {0};
  LineReader reader = open_lines(path);
  for (Line line; read_line(&reader, &line);) {
    if (has_zero_byte(line)) skip_to_line_feed(&reader);  // What follows that byte isn't text.
    char *word = line.follows_lone_return ? line.text : after_byte_order_mark(line.text);

    // A tab would shift the table's columns.
    for (char *tab = word; (tab = strchr(tab, '\t'));) *tab = ' ';
    if (word[strspn(word, " ")] == 0) continue;

    Entry entry = {.word = strdup(word), .number = list.size + 1};
    list.entries = realloc(list.entries, (list.size + 1) * sizeof *list.entries);
    if (!list.entries || !entry.word) err(1, "%s", path);
    list.entries[list.size++] = entry;
  }

  close_lines(&reader);
  return list;
}

// Leaves one entry for each word that was read.
static void remove_skipped(WordList *list, const bool *is_skipped) {
  size_t size = 0;
  for (size_t at = 0; at < list->size; at++) {
    if (is_skipped[at]) {
      free(list->entries[at].word);
    } else {
      list->entries[size++] = list->entries[at];
    }
  }

  list->size = size;
}

typedef struct {
  const char *path;
  wordtrim_Correction *items;
  size_t *line_numbers;  // Each item's line in the file, from 1.
  size_t size;
  bool *is_skipped;  // Whether each entry of the whole word list wasn't read.
} Corrections;

static wordtrim_CorrectionSlice slice_of(Corrections corrections) {
  return (wordtrim_CorrectionSlice){corrections.items, corrections.size};
}

static bool parse_action(const char *text, wordtrim_Action *action) {
  static const char *const names[] = {[wordtrim_Action_drop] = "drop", [wordtrim_Action_split] = "split",
                                      [wordtrim_Action_join] = "join", [wordtrim_Action_pick] = "pick"};
  for (*action = 0; *action < sizeof names / sizeof *names; ++*action) {
    if (strcmp(text, names[*action]) == 0) return true;
  }

  return false;
}

static bool parse_time(const char *text, Wav session, int64_t *sample) {
  char *rest;
  double seconds = strtod(text, &rest);
  if (*rest || text[strspn(text, "0123456789.")]) return false;  // strtod also reads "nan" and hex.

  // A time past the end names no take, and may not fit in an integer.
  *sample = llround(fmin(seconds * session.rate, (double)session.size));
  return true;
}

// Adds what a line asks for, if anything. Returns NULL, or else a message that says what's wrong.
static const char *add_line(Corrections *corrections, Line line, Wav session, size_t entry_count) {
  char *comment = memchr(line.text, '#', line.size);
  if (comment) {
    *comment = 0;
    line.size = (size_t)(comment - line.text);
  }

  if (has_zero_byte(line)) return "not understood: it isn't UTF-8 text";
  char *name = strtok(after_byte_order_mark(line.text), " \t");
  if (!name) return NULL;
  char *value = strtok(NULL, " \t");
  bool has_one_value = value && !strtok(NULL, " \t");

  if (strcmp(name, "skip") == 0) {
    if (!has_one_value || value[strspn(value, "0123456789")]) return "not understood: it needs one entry's number";
    unsigned long long number = strtoull(value, NULL, 10);
    if (number < 1 || number > entry_count) return "no entry: the word list has none with that number";
    corrections->is_skipped[number - 1] = true;
    return NULL;
  }

  wordtrim_Correction item;
  if (!parse_action(name, &item.action)) return "not understood: it has to start with drop, split, join, pick or skip";
  if (!has_one_value || !parse_time(value, session, &item.sample)) {
    return "not understood: it needs one time in seconds, such as 83.25";
  }

  size_t size = ++corrections->size;
  corrections->items = realloc(corrections->items, size * sizeof *corrections->items);
  corrections->line_numbers = realloc(corrections->line_numbers, size * sizeof *corrections->line_numbers);
  if (!corrections->items || !corrections->line_numbers) err(1, "%s", corrections->path);
  corrections->items[size - 1] = item;
  corrections->line_numbers[size - 1] = line.number;
  return NULL;
}

// Reads the file at `corrections->path`. Returns false, and says why, if a line is wrong.
static bool read_corrections(Corrections *corrections, Wav session, size_t entry_count) {
  corrections->is_skipped = calloc(entry_count + 1, sizeof(bool));  // calloc(0) may return NULL.
  if (!corrections->is_skipped) err(1, "%s", corrections->path);

  const char *problem = NULL;
  LineReader reader = open_lines(corrections->path);
  for (Line line; !problem && read_line(&reader, &line);) {
    problem = add_line(corrections, line, session, entry_count);
    if (problem) warnx("%s, line %zu: %s", corrections->path, line.number, problem);
  }

  close_lines(&reader);
  return !problem;
}

// A session, with everything that's needed to survey it or trim it.
typedef struct {
  Wav session;
  WordList list;  // Without the entries that were skipped.
  wordtrim_Settings settings;
  Corrections corrections;
} Job;

// Returns false, and says why, if a line of the corrections is wrong. Free the job either way.
static bool read_job(Job *job, Arguments arguments) {
  *job = (Job){.settings = arguments.settings, .corrections.path = arguments.corrections_path};
  const char *problem = wav_read(arguments.session_path, &job->session);
  if (problem) errx(1, "%s: %s", arguments.session_path, problem);
  job->list = read_word_list(arguments.list_path);
  if (!arguments.corrections_path) return true;

  if (!read_corrections(&job->corrections, job->session, job->list.size)) return false;
  remove_skipped(&job->list, job->corrections.is_skipped);
  return true;
}

static void free_job(Job *job) {
  free(job->corrections.items);
  free(job->corrections.line_numbers);
  free(job->corrections.is_skipped);
  for (size_t at = 0; at < job->list.size; at++) free(job->list.entries[at].word);
  free(job->list.entries);
  free(job->session.samples);
}

static wordtrim_SurveyOrProblem survey_session(const Job *job) {
  wordtrim_I16Slice samples = {job->session.samples, job->session.size};
  return wordtrim_survey(samples, job->session.rate, &job->settings, slice_of(job->corrections));
}

static double group_start_s(const wordtrim_Survey *survey, size_t at, Wav session) {
  return (double)survey->takes.data[survey->groups.data[at].takes.start].speech.start / session.rate;
}

// Lists the groups beside the words, so that someone can find where the two part ways. If they're
// uneven, it first names the two that show it.
static void show_groups(const Job *job, const wordtrim_UnevenGroups *uneven) {
  wordtrim_SurveyOrProblem result = survey_session(job);
  if (result.kind != wordtrim_SurveyOrProblem_ok) abort();  // `trim` accepted the same arguments.

  wordtrim_Survey *survey = &result.ok;
  if (uneven) {
    size_t single = (size_t)uneven->single, crowded = (size_t)uneven->crowded;
    warnx("%s at %.1f s has one take, and %s at %.1f s has five or more", job->list.entries[single].word,
          group_start_s(survey, single, job->session), job->list.entries[crowded].word,
          group_start_s(survey, crowded, job->session));
  }

  for (size_t at = 0; at < survey->groups.size; at++) {
    fprintf(stderr, "  at %.1f s, takes: %d, word: %s\n", group_start_s(survey, at, job->session),
            (int)survey->groups.data[at].take_count, at < job->list.size ? job->list.entries[at].word : "(none)");
  }

  if (survey->word_pause_ms.is_some) {
    warnx("a pause of %lld ms started a new word", (long long)survey->word_pause_ms.value);
  }

  wordtrim_drop_Survey(survey);
}

static const char *const reasons[] = {
    [wordtrim_Reason_no_take] = "no take: that time isn't inside any take's speech",
    [wordtrim_Reason_conflict] = "conflict: that take is dropped, or can't be joined since it's split or the first kept",
    [wordtrim_Reason_second_pick] = "second pick: an earlier line picks another take of that word",
    [wordtrim_Reason_clipped_pick] = "clipped pick: that take is clipped, and its word has one that isn't",
};

static void explain(const Job *job, wordtrim_Problem problem) {
  switch (problem.kind) {
  case wordtrim_Problem_bad_sample_rate:
    warnx("a sample rate of %u isn't supported", job->session.rate);
    break;
  case wordtrim_Problem_bad_settings:
    warnx("WORD_PAUSE_MS has to be positive");
    break;
  case wordtrim_Problem_wrong_group_count:
    warnx("found %lld groups for %zu words, so nothing was saved",
          (long long)problem.wrong_group_count, job->list.size);
    show_groups(job, NULL);
    break;
  case wordtrim_Problem_uneven_groups:
    warnx("words may have shifted to the wrong entries, so nothing was saved");
    show_groups(job, &problem.uneven_groups);
    warnx("if you've listened and the words are right, pass --accept-uneven first");
    break;
  case wordtrim_Problem_bad_correction:
    warnx("%s, line %zu: %s", job->corrections.path,
          job->corrections.line_numbers[problem.bad_correction.position], reasons[problem.bad_correction.reason]);
    break;
  }
}

typedef struct {
  char name[32], path[PATH_MAX];
} WordFile;

static WordFile word_file(const char *folder, Entry entry) {
  WordFile file;
  snprintf(file.name, sizeof file.name, "%04zu.wav", entry.number);
  if (snprintf(file.path, sizeof file.path, "%s/%s", folder, file.name) >= PATH_MAX) {
    errx(1, "%s: its name is too long", folder);
  }

  return file;
}

// Recorders number their files too, so a word's file could be the recording itself.
static bool spares_session(const char *session_path, const char *folder, WordList list) {
  struct stat session, target;
  if (stat(session_path, &session) != 0) err(1, "%s", session_path);

  for (size_t at = 0; at < list.size; at++) {
    WordFile file = word_file(folder, list.entries[at]);
    if (stat(file.path, &target) == 0 && target.st_dev == session.st_dev && target.st_ino == session.st_ino) {
      warnx("%s is the session, so nothing was saved", file.path);
      return false;
    }
  }

  return true;
}

static void finish_table(void) {
  if (fflush(stdout) != 0 || ferror(stdout)) err(1, "standard output");
}

static void save_words(wordtrim_WordList words, Wav session, WordList list, const char *folder) {
  if (mkdir(folder, 0777) != 0 && errno != EEXIST) err(1, "%s", folder);

  puts("file\tword\ttake\tstart_s\tend_s\tsnr_db\tgain_db\tclipped\tknock");
  for (size_t at = 0; at < words.size; at++) {
    wordtrim_Word word = words.data[at];
    wordtrim_Span bounds = word.chosen.bounds;
    WordFile file = word_file(folder, list.entries[at]);
    Wav clip = {session.samples + bounds.start, (size_t)(bounds.end - bounds.start), session.rate};
    if (!wav_write(file.path, clip)) err(1, "%s", file.path);
    printf("%s\t%s\t%d/%d\t%.2f\t%.2f\t%.0f\t%+.1f\t%lld\t%d\n", file.name, list.entries[at].word,
           (int)word.take_number + 1, (int)word.take_count, (double)bounds.start / session.rate,
           (double)bounds.end / session.rate, word.chosen.signal_to_noise_db,
           20 * log10((double)word.gain / wordtrim_unity_gain),
           (long long)word.chosen.clipped_samples, word.chosen.has_knock ? 1 : 0);
  }

  finish_table();
}

// Returns whether the words were saved.
static bool trim_session(Job *job, const char *session_path, const char *folder) {
  wordtrim_MutableI16Slice samples = {job->session.samples, job->session.size};
  wordtrim_WordListOrProblem result =
      wordtrim_trim(samples, job->session.rate, (int64_t)job->list.size, &job->settings, slice_of(job->corrections));
  if (result.kind != wordtrim_WordListOrProblem_ok) {
    explain(job, result.failed);
    return false;
  }

  bool is_saved = spares_session(session_path, folder, job->list);
  if (is_saved) save_words(result.ok, job->session, job->list, folder);
  wordtrim_drop_WordList(&result.ok);
  return is_saved;
}

static void print_takes(const wordtrim_Survey *survey, Wav session, WordList list) {
  puts("at_s\tstart_s\tend_s\tentry\tword\tuse\tsnr_db\tclipped\tknock");
  for (size_t at = 0, group = 0; at < survey->takes.size; at++) {
    wordtrim_Take take = survey->takes.data[at];
    double start_s = (double)take.speech.start / session.rate, end_s = (double)take.speech.end / session.rate;
    printf("%.2f\t%.2f\t%.2f\t", (start_s + end_s) / 2, start_s, end_s);

    bool is_dropped = survey->is_dropped.data[at];
    if (!is_dropped && (int64_t)at >= survey->groups.data[group].takes.end) group++;
    if (is_dropped || group >= list.size) {
      printf("-\t-\t");
    } else {
      printf("%zu\t%s\t", list.entries[group].number, list.entries[group].word);
    }

    const char *use = is_dropped ? "dropped" : (int64_t)at == survey->groups.data[group].best ? "chosen" : "spare";
    printf("%s\t%.0f\t%lld\t%d\n", use, take.signal_to_noise_db, (long long)take.clipped_samples,
           take.has_knock ? 1 : 0);
  }

  finish_table();
}

// Returns whether the takes were listed, which they are whatever the groups' count and sizes.
static bool list_session(const Job *job) {
  wordtrim_SurveyOrProblem result = survey_session(job);
  if (result.kind != wordtrim_SurveyOrProblem_ok) {
    explain(job, result.failed);
    return false;
  }

  print_takes(&result.ok, job->session, job->list);
  wordtrim_drop_Survey(&result.ok);
  return true;
}

int main(int argc, char **argv) {
  if (argc < 1) usage();
  Arguments arguments = parse_arguments(argv + 1);

  Job job;
  bool is_done = read_job(&job, arguments);
  if (is_done) {
    is_done = arguments.only_lists ? list_session(&job) : trim_session(&job, arguments.session_path, arguments.folder);
  }

  free_job(&job);
  return is_done ? 0 : 1;
}

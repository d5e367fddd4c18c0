// Calls the library as a C program would, on tones with known positions.
#include "wordtrim.h"
#include <assert.h>
#include <math.h>
#include <stdio.h>
#include <stdlib.h>
#include <string.h>
#include <time.h>

// A word is a second of pause, and then three takes of 0.3 s that start a second apart.
enum { rate = 48000, word_size = 4 * rate, take_size = rate * 3 / 10 };

static const wordtrim_CorrectionSlice uncorrected = {NULL, 0};

static size_t take_start(size_t word, size_t take) { return word * word_size + (take + 1) * rate; }

// Each word has a soft take, a clipped one and the best one, in an order that rotates.
static size_t best_take(size_t word) { return word % 3; }

static int16_t *record(size_t word_count) {
  int16_t *samples = malloc(word_count * word_size * sizeof *samples);
  assert(samples);
  for (size_t at = 0; at < word_count * word_size; at++) samples[at] = (int16_t)(rand() % 41 - 20);

  for (size_t word = 0; word < word_count; word++) {
    double peaks[3] = {4000.0 + 1000.0 * (double)(word % 9), 40000, 1500};
    for (size_t i = 0; i < 3; i++) {
      int16_t *take = samples + take_start(word, (best_take(word) + i) % 3);
      for (size_t at = 0; at < take_size; at++) {
        double value = take[at] + peaks[i] * sin(2 * M_PI * 300 * (double)at / rate);
        take[at] = (int16_t)fmax(-32768, fmin(32767, value));
      }
    }
  }

  return samples;
}

static void test_refusals(void) {
  size_t size = 2 * word_size;
  int16_t *samples = record(2), *before = malloc(size * sizeof *before);
  memcpy(before, samples, size * sizeof *before);
  wordtrim_MutableI16Slice session = {samples, size};
  wordtrim_Settings settings = wordtrim_default_settings();

  wordtrim_WordListOrProblem result = wordtrim_trim(session, rate, 3, &settings, uncorrected);
  assert(result.kind == wordtrim_WordListOrProblem_failed);
  assert(result.failed.kind == wordtrim_Problem_wrong_group_count);
  assert(result.failed.wrong_group_count == 2);

  result = wordtrim_trim(session, 0, 2, &settings, uncorrected);
  assert(result.kind == wordtrim_WordListOrProblem_failed);
  assert(result.failed.kind == wordtrim_Problem_bad_sample_rate);

  result = wordtrim_trim(session, rate, 2, &(wordtrim_Settings){.clip_level = 0}, uncorrected);
  assert(result.kind == wordtrim_WordListOrProblem_failed);
  assert(result.failed.kind == wordtrim_Problem_bad_settings);
  assert(memcmp(before, samples, size * sizeof *before) == 0);

  result = wordtrim_trim((wordtrim_MutableI16Slice){NULL, 0}, rate, 0, &settings, uncorrected);
  assert(result.kind == wordtrim_WordListOrProblem_ok && result.ok.size == 0);
  wordtrim_drop_WordList(&result.ok);
  free(before);
  free(samples);
}

static void test_session(size_t word_count) {
  int16_t *samples = record(word_count);
  wordtrim_MutableI16Slice session = {samples, word_count * word_size};
  wordtrim_Settings settings = wordtrim_default_settings();
  clock_t began = clock();
  wordtrim_WordListOrProblem result = wordtrim_trim(session, rate, (int64_t)word_count, &settings, uncorrected);
  printf("%zu words in %.2f s\n", word_count, (double)(clock() - began) / CLOCKS_PER_SEC);
  assert(result.kind == wordtrim_WordListOrProblem_ok && result.ok.size == word_count);

  for (size_t word = 0; word < word_count; word++) {
    const wordtrim_Word *found = &result.ok.data[word];
    int64_t start = (int64_t)take_start(word, best_take(word)), end = start + take_size;
    assert(found->take_count == 3 && found->take_number == (int64_t)best_take(word));
    assert(found->chosen.speech.start <= start && end <= found->chosen.speech.end);
    assert(found->chosen.bounds.end - found->chosen.bounds.start < take_size + rate / 2);

    // The level is measured here in the caller's own buffer, without the library's filters.
    double sum = 0;
    for (int64_t at = start; at < end; at++) sum += pow(samples[at] / 32768.0, 2);
    assert(fabs(10 * log10(sum / take_size) - settings.level_db) < 0.5);
  }

  wordtrim_drop_WordList(&result.ok);
  free(samples);
}

// Adds 120 ms of a 150 Hz sine that dies away.
static void add_thump(int16_t *samples) {
  for (size_t at = 0; at < rate * 120 / 1000; at++) {
    double seconds = (double)at / rate;
    samples[at] += (int16_t)(16384 * exp(-seconds / 0.03) * sin(2 * M_PI * 150 * seconds));
  }
}

// A knock loses to the soft take. If that has one too, the better of them beats the clipped take.
static void test_knock(bool is_in_both) {
  int16_t *samples = record(1);
  add_thump(samples + take_start(0, 0) + rate / 50);
  if (is_in_both) add_thump(samples + take_start(0, 2) + rate / 50);

  wordtrim_MutableI16Slice session = {samples, word_size};
  wordtrim_Settings settings = wordtrim_default_settings();
  wordtrim_WordListOrProblem result = wordtrim_trim(session, rate, 1, &settings, uncorrected);
  assert(result.kind == wordtrim_WordListOrProblem_ok);
  assert(result.ok.data[0].take_number == (is_in_both ? 0 : 2));
  assert(result.ok.data[0].chosen.has_knock == is_in_both);
  wordtrim_drop_WordList(&result.ok);
  free(samples);
}

static void test_corrections(void) {
  int16_t *samples = record(1);
  wordtrim_MutableI16Slice session = {samples, word_size};
  wordtrim_Settings settings = wordtrim_default_settings();
  wordtrim_Correction corrections[] = {
      {.action = wordtrim_Action_drop, .sample = (int64_t)take_start(0, 0)},
      {.action = wordtrim_Action_pick, .sample = (int64_t)take_start(0, 1)},
  };

  wordtrim_WordListOrProblem result =
      wordtrim_trim(session, rate, 1, &settings, (wordtrim_CorrectionSlice){corrections, 2});
  assert(result.kind == wordtrim_WordListOrProblem_failed);
  assert(result.failed.kind == wordtrim_Problem_bad_correction);
  assert(result.failed.bad_correction.reason == wordtrim_Reason_clipped_pick);
  assert(result.failed.bad_correction.position == 1);

  result = wordtrim_trim(session, rate, 1, &settings, (wordtrim_CorrectionSlice){corrections, 1});
  assert(result.kind == wordtrim_WordListOrProblem_ok);
  assert(result.ok.data[0].take_number == 1 && result.ok.data[0].take_count == 2);
  wordtrim_drop_WordList(&result.ok);
  free(samples);
}

// Returns the processor time that it takes to survey 20 minutes of hiss at 16 kHz.
static clock_t time_to_survey(int peak) {
  size_t size = 20 * 60 * 16000;
  int16_t *samples = malloc(size * sizeof *samples);
  assert(samples);
  for (size_t at = 0; at < size; at++) samples[at] = (int16_t)(rand() % (2 * peak + 1) - peak);

  wordtrim_Settings settings = wordtrim_default_settings();
  clock_t began = clock();
  wordtrim_SurveyOrProblem result =
      wordtrim_survey((wordtrim_I16Slice){samples, size}, 16000, &settings, uncorrected);
  clock_t taken = clock() - began;
  assert(result.kind == wordtrim_SurveyOrProblem_ok && result.ok.takes.size == 0);
  wordtrim_drop_Survey(&result.ok);
  free(samples);
  return taken;
}

static void test_silence_is_quick(void) { assert(time_to_survey(0) < 4 * time_to_survey(20)); }

int main(void) {
  test_refusals();
  test_knock(false);
  test_knock(true);
  test_corrections();
  test_silence_is_quick();
  test_session(1);
  test_session(900);  // This is an hour.
}

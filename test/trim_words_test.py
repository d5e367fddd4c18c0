"""Runs the C caller on the demo's session and a few others. hosts.sh passes the paths of the two."""
import array
import io
import itertools
import math
import os
import pathlib
import random
import shutil
import struct
import subprocess
import sys
import tempfile
import unittest
import wave

PROGRAM = sys.argv[1]
SESSION = pathlib.Path(sys.argv[2]).read_bytes()
WORDS = pathlib.Path("demo/words.txt").read_text()


def tone(ms):
    return [2000 * math.sin(2 * math.pi * 300 * at / 16000) for at in range(16 * ms)]


def record(take_counts, knocked=(), clipped=()):
    """Returns a session whose takes are tones of 300 ms, 750 ms apart, with 1,800 ms before each group.

    `knocked` and `clipped` have the positions, from 0, of the groups in which every take is so.
    """
    rate = 16000
    take = tone(300)
    thumped = take.copy()
    for at in range(rate * 120 // 1000):
        thumped[rate // 50 + at] += 16384 * math.exp(-at / rate / 0.03) * math.sin(2 * math.pi * 150 * at / rate)

    signal = []
    for group, count in enumerate(take_counts):
        sound = (thumped if group in knocked else take).copy()
        if group in clipped:
            sound[len(sound) // 2] = 32767
        signal += [0] * (rate * 1050 // 1000) + ([0] * (rate * 3 // 4) + sound) * count
    return in_quiet_room(signal + [0] * rate)


def in_quiet_room(signal):
    """Returns a WAV file of the signal at 16 kHz, with a faint hiss."""
    hiss = random.Random(1)
    file = io.BytesIO()
    with wave.open(file, "wb") as session:
        session.setparams((1, 2, 16000, 0, "NONE", ""))
        session.writeframes(array.array("h", (min(round(value + hiss.gauss(0, 10)), 32767) for value in signal)))
    return file.getvalue()


def middles(take_counts):
    """Returns the time of the middle of each take that `record` makes."""
    groups = [group for group, count in enumerate(take_counts) for _ in range(count)]
    return [f"{1.05 * (group + at) + 1.95:.2f}" for at, group in enumerate(groups)]


def extensible(subformat):
    """Returns the demo's session with the extensible kind of header. PCM's subformat is 1, and floating point's is 3."""
    guid = struct.pack("<H", subformat) + bytes.fromhex("000000001000800000aa00389b71")
    chunk = struct.pack("<IH", 40, 0xFFFE) + SESSION[22:36] + struct.pack("<HHI", 22, 16, 4) + guid
    body = b"WAVEfmt " + chunk + SESSION[36:]
    return b"RIFF" + struct.pack("<I", len(body)) + body


class CallerTest(unittest.TestCase):
    """Runs the caller in a folder of its own. Each subject has a class below."""

    def setUp(self):
        folder = tempfile.TemporaryDirectory()
        self.addCleanup(folder.cleanup)
        self.folder = pathlib.Path(folder.name)

    def trim(self, *more, session=SESSION, words=WORDS, flags=(), corrections=None):
        if corrections is not None:
            (self.folder / "fixes.txt").write_bytes(corrections.encode())
            flags = [*flags, "--corrections", "fixes.txt"]
        (self.folder / "in.wav").write_bytes(session)
        (self.folder / "words.txt").write_text(words, encoding="utf-8")
        command = [PROGRAM, *flags, "in.wav", "words.txt", "out", *more]
        return subprocess.run(command, cwd=self.folder, capture_output=True, encoding="utf-8")

    def table(self, run):
        """Returns each row's fields by their headings."""
        self.assertEqual((run.returncode, run.stderr), (0, ""))
        headings, *rows = [line.split("\t") for line in run.stdout.splitlines()]
        self.assertEqual([len(row) for row in rows], [len(headings)] * len(rows))
        return [dict(zip(headings, row)) for row in rows]

    def assert_refused(self, run, message, code=1):
        self.assertEqual(run.returncode, code)
        self.assertIn(message, run.stderr)
        self.assertNotIn("Sanitizer", run.stderr)
        self.assertFalse((self.folder / "out").exists())

    def take_files(self):
        """Returns each saved file's bytes by its name, and removes the folder."""
        files = {path.name: path.read_bytes() for path in (self.folder / "out").iterdir()}
        shutil.rmtree(self.folder / "out")
        return files

    def plain_run(self):
        """Returns the table and the files of README.md's first example."""
        run = self.trim()
        self.assertEqual(len(self.table(run)), 4)
        return run.stdout, self.take_files()


class SavedWords(CallerTest):
    def test_saves_the_best_take_of_each_word(self):
        run = self.trim()
        self.assertEqual((run.returncode, run.stderr), (0, ""))
        rows = [line.split("\t") for line in run.stdout.splitlines()[1:]]
        self.assertEqual([row[1] for row in rows], WORDS.split())
        self.assertEqual([row[2] for row in rows], ["2/3", "3/3", "1/3", "3/3"])

        # Each file has the whole word, and 100 ms of padding on either side.
        for row, spoken_ms in zip(rows, [490, 620, 620, 740]):
            with wave.open(str(self.folder / "out" / row[0])) as clip:
                self.assertEqual(clip.getparams()[:3], (1, 2, 44100))
                samples = array.array("h", clip.readframes(clip.getnframes()))
            self.assertTrue(0 <= len(samples) / 44.1 - spoken_ms - 200 <= 60, row)
            self.assertEqual((samples[0], samples[-1]), (0, 0))

    def test_shows_a_knock(self):
        rows = self.table(self.trim(session=record([3, 3], knocked=[0]), words="tanta\nt'anta\n"))
        self.assertEqual([row.get("knock") for row in rows], ["1", "0"])

    def test_shows_every_reason_to_listen_to_a_word(self):
        reasons = list(itertools.product([2, 3], [0, 1], [0, 1]))
        session = record([take_count for take_count, _, _ in reasons],
                         knocked=[at for at, (_, has_knock, _) in enumerate(reasons) if has_knock],
                         clipped=[at for at, (_, _, is_clipped) in enumerate(reasons) if is_clipped])
        rows = self.table(self.trim("1200", session=session, words="tanta\n" * len(reasons)))
        shown = [(int(row["take"].split("/")[1]), int(row["knock"]), int(row["clipped"])) for row in rows]
        self.assertEqual(shown, reasons)

    def test_replaces_an_old_file_of_a_word_and_leaves_any_other(self):
        _, files = self.plain_run()
        old = b"x" * 200_000
        (self.folder / "out").mkdir()
        for name in ["0002.wav", "0005.wav"]:
            (self.folder / "out" / name).write_bytes(old)
        self.table(self.trim())
        self.assertTrue(self.take_files() == {**files, "0005.wav": old})

    def test_fails_if_the_table_is_lost(self):
        self.trim()
        env = {**os.environ, "ASAN_OPTIONS": "verify_asan_link_order=0:detect_leaks=0"}
        for flags in [[], ["--list"]]:
            command = ["stdbuf", "-oL", PROGRAM, *flags, "in.wav", "words.txt", "out"]
            with open("/dev/full", "w") as full:
                run = subprocess.run(command, cwd=self.folder, env=env, stdout=full, stderr=subprocess.PIPE)
            self.assertEqual(run.returncode, 1)
            self.assertIn(b"standard output", run.stderr)

    def assert_session_is_kept(self, path, flags=()):
        (self.folder / "words.txt").write_text(WORDS)
        before = sorted(self.folder.rglob("*"))
        command = [PROGRAM, *flags, path, "words.txt", "."]
        run = subprocess.run(command, cwd=self.folder, capture_output=True, text=True)
        self.assertTrue((self.folder / path).read_bytes() == SESSION)
        self.assert_refused(run, "is the session")
        self.assertEqual(sorted(self.folder.rglob("*")), before)

    def test_keeps_a_session_that_has_the_name_of_a_word(self):
        (self.folder / "0003.wav").write_bytes(SESSION)
        self.assert_session_is_kept("0003.wav")

    def test_keeps_the_session_under_any_other_name(self):
        session = self.folder / "in.wav"
        for name in ["0001.wav", "0002.wav", "0003.wav", "0004.wav"]:
            for make_link in [os.link, os.symlink]:
                session.write_bytes(SESSION)
                make_link(session, self.folder / name)
                self.assert_session_is_kept("in.wav")
                (self.folder / name).unlink()

    def test_keeps_the_session_and_the_file_of_a_skipped_entry(self):
        (self.folder / "fixes.txt").write_text("skip 1\ndrop 1.2\ndrop 2.3\ndrop 3.4")
        (self.folder / "0004.wav").write_bytes(SESSION)
        self.assert_session_is_kept("0004.wav", flags=["--corrections", "fixes.txt"])

        (self.folder / "0004.wav").rename(self.folder / "0001.wav")
        command = [PROGRAM, "--corrections", "fixes.txt", "0001.wav", "words.txt", "."]
        self.assertEqual(len(self.table(subprocess.run(command, cwd=self.folder, capture_output=True, text=True))), 3)
        self.assertTrue((self.folder / "0001.wav").read_bytes() == SESSION)


class SessionFile(CallerTest):
    def test_reads_an_extensible_header_only_for_pcm(self):
        table, files = self.plain_run()
        run = self.trim(session=extensible(1))
        self.assertEqual((run.returncode, run.stdout), (0, table))
        self.assertTrue(self.take_files() == files)
        self.assert_refused(self.trim(session=extensible(3)), "it isn't one channel of 16-bit PCM")

    def test_refuses_other_files(self):
        self.assert_refused(self.trim(session=b"hello"), "isn't a WAV file")
        self.assert_refused(self.trim(session=SESSION[:30]), "cut short")
        self.assert_refused(self.trim(session=SESSION[:-100]), "cut short")
        self.assert_refused(self.trim(session=SESSION[:22] + b"\2" + SESSION[23:]), "one channel")
        self.assert_refused(self.trim(session=SESSION[:24] + bytes(4) + SESSION[28:]), "rate of 0")


class WordList(CallerTest):
    def test_skips_blank_lines_and_other_chunks(self):
        session = SESSION[:36] + b"LIST\3\0\0\0abc\0" + SESSION[36:]
        run = self.trim(session=session, words=WORDS.replace("\n", "\r\n \r\n"))
        self.assertEqual((run.returncode, run.stdout), (0, self.trim().stdout))

    def test_skips_a_byte_order_mark(self):
        for start in ["\ufeff", "\ufeff\r\n"]:
            run = self.trim(words=start + WORDS)
            self.assertEqual((run.returncode, run.stdout), (0, self.trim().stdout))

    def test_reads_the_same_words_from_any_editor(self):
        table = self.trim().stdout
        for mark, newline, ends in itertools.product(["", "\ufeff"], ["\n", "\r\n", "\r"], [0, 1]):
            words = mark + newline.join(WORDS.split()) + newline * ends
            self.assertEqual(self.trim(words=words).stdout, table, repr(words))

    def test_a_hash_in_the_word_list_starts_no_comment(self):
        _, files = self.plain_run()
        words = ["tanta #1", "thanta", "t'anta", "# misk'i"]
        self.assertEqual([row["word"] for row in self.table(self.trim(words="\n".join(words) + "\n"))], words)
        self.assertTrue(self.take_files() == files)

    def test_prints_a_tab_in_a_word_as_a_space(self):
        run = self.trim(session=record([3, 3], knocked=[0]), words="tanta\tgathering\nt'anta\tbread\n")
        self.assertEqual([len(line.split("\t")) for line in run.stdout.splitlines()], [9, 9, 9])
        self.assertEqual([(row["word"], row["knock"]) for row in self.table(run)],
                         [("tanta gathering", "1"), ("t'anta bread", "0")])
        self.assertTrue(run.stdout.splitlines()[0].endswith("\tknock"))

    def test_no_line_of_the_word_list_moves_a_column(self):
        lines = ["".join(letters) for size in range(1, 5) for letters in itertools.product("ñ \t", repeat=size)]
        words = [line for line in lines if line.strip()]
        session = record([1] * len(words))
        plain = self.table(self.trim("1200", session=session, words="tanta\n" * len(words)))
        rows = self.table(self.trim("1200", session=session, words="\n".join(lines)))
        self.assertEqual(rows, [{**row, "word": word.replace("\t", " ")} for row, word in zip(plain, words)])


class Arguments(CallerTest):
    def test_takes_the_flag_only_before_the_other_arguments(self):
        self.assert_refused(self.trim("--accept-uneven"), "whole number", code=2)
        self.assert_refused(self.trim("1200", "--accept-uneven"), "usage", code=2)

    def test_takes_each_flag_only_once(self):
        for flag in ["--list", "--accept-uneven"]:
            run = self.trim(flags=[flag, flag])
            self.assert_refused(run, "usage", code=2)
            self.assertEqual(run.stdout, "")

    def test_takes_a_word_pause(self):
        self.assert_refused(self.trim("200"), "found 12 groups for 4 words")
        self.assert_refused(self.trim("0"), "has to be positive")
        self.assert_refused(self.trim("1s"), "whole number", code=2)
        self.assertEqual(self.trim("1000").returncode, 0)


class RefusedGroups(CallerTest):
    def test_shows_the_groups_when_a_word_is_missing(self):
        run = self.trim(words=WORDS + "yaku\n")
        self.assert_refused(run, "found 4 groups for 5 words")
        self.assertIn("at 1.0 s, takes: 3, word: tanta", run.stderr)

    def test_never_accepts_a_wrong_count(self):
        for flags in [[], ["--accept-uneven"]]:
            run = self.trim("1200", session=record([2, 1, 3, 6]), words=WORDS + "yaku\n", flags=flags)
            self.assert_refused(run, "found 4 groups for 5 words")

    def test_names_the_uneven_groups(self):
        run = self.trim("1200", session=record([2, 1, 3, 6]))
        self.assert_refused(run, "thanta at 4.9 s has one take, and misk'i at 11.2 s has five or more")
        self.assertEqual(run.stdout, "")
        self.assertEqual([line for line in run.stderr.splitlines() if line.startswith("  ")], [
            "  at 1.8 s, takes: 2, word: tanta",
            "  at 4.9 s, takes: 1, word: thanta",
            "  at 7.0 s, takes: 3, word: t'anta",
            "  at 11.2 s, takes: 6, word: misk'i",
        ])

    def test_saves_uneven_groups_that_are_accepted(self):
        for word_pause in [["1200"], []]:
            run = self.trim(*word_pause, session=record([2, 1, 3, 6]), flags=["--accept-uneven"])
            self.assertEqual((run.returncode, run.stderr), (0, ""))
            rows = [line.split("\t") for line in run.stdout.splitlines()[1:]]
            self.assertEqual([row[2].split("/")[1] for row in rows], ["2", "1", "3", "6"])
            self.assertEqual(len(os.listdir(self.folder / "out")), 4)


class Corrections(CallerTest):
    def test_obeys_each_kind_of_correction(self):
        at = middles([2, 1, 3, 6])
        corrections = f"join {at[2]}\nsplit {at[9]}\ndrop {at[3]}\n"
        corrections += "".join(f"pick {at[number]}\n" for number in [2, 4, 7, 9])
        rows = self.table(self.trim("1200", session=record([2, 1, 3, 6]), corrections=corrections))
        self.assertEqual([row["take"] for row in rows], ["3/3", "1/2", "2/3", "1/3"])

    def test_an_empty_file_corrects_nothing(self):
        self.assertEqual(self.table(self.trim(corrections="")), self.table(self.trim()))

    def test_reads_the_same_corrections_from_any_editor(self):
        session, at = record([4]), middles([4])
        lines = [f"drop {at[0]}# a cough", "", "# drop 0", f" \tpick\t {at[2]} "]
        texts = [mark + newline.join(lines) + newline * ends
                 for mark, newline, ends in itertools.product(["", "\ufeff"], ["\n", "\r\n", "\r"], [0, 1])]
        for text in texts:
            run = self.trim("1200", session=session, words="tanta", corrections=text.replace(at[2], at[0]))
            self.assert_refused(run, "line 4: conflict")
        for text in texts:
            rows = self.table(self.trim("1200", session=session, words="tanta", corrections=text))
            self.assertEqual([row["take"] for row in rows], ["2/3"], repr(text))

    def test_rounds_a_time_to_the_nearest_sample(self):
        session, start = record([1]), 28640  # The first sample of the take's speech.
        self.table(self.trim(session=session, words="tanta", corrections=f"pick {(start - 0.4) / 16000}"))
        run = self.trim(session=session, words="tanta", corrections=f"pick {(start - 0.6) / 16000}")
        self.assertIn("no take", run.stderr)

    def test_shows_the_groups_as_corrected(self):
        run = self.trim("1200", session=record([4, 3]), corrections="drop {0[0]}\ndrop {0[2]}".format(middles([4, 3])))
        self.assert_refused(run, "at 2.8 s, takes: 2, word: tanta")

    def test_needs_one_file_of_corrections_that_it_can_read(self):
        self.assert_refused(self.trim(flags=["--corrections", "lost.txt"]), "lost.txt")
        self.assert_refused(self.trim(flags=["--corrections", "."]), "directory")
        self.assert_refused(self.trim(flags=["--corrections"]), "usage", code=2)
        self.assert_refused(self.trim(flags=["--corrections", "fixes.txt"], corrections=""), "usage", code=2)

    def test_names_a_line_that_it_cannot_understand(self):
        for line in ["drop soon", "drop 1,5", "drop", "drop 1.2 2.3", "drop 1.2s", "drop 1.2.3", "drop .", "drop nan",
                     "drop inf", "drop 0x1.4", "drop -1.2", "keep 1.2", "1.2", "drop 1.2\0 3", "\0drop 1.2"]:
            self.assert_refused(self.trim(corrections=f"# Monday\n\n{line}\noops\n"), "line 3: not understood")

    def test_names_the_line_and_the_reason_of_a_bad_correction(self):
        session, at = record([2, 1], clipped=[1]), middles([2, 1])
        for line, reason in [("drop 9999", "no take"), ("drop " + "9" * 400, "no take"), (f"join {at[0]}", "conflict"),
                             (f"pick {at[2]}", "clipped pick")]:
            run = self.trim("1200", session=session, corrections=f"join {at[2]}\n\n{line}\n")
            self.assert_refused(run, f"fixes.txt, line 3: {reason}")
        run = self.trim("1200", session=session, corrections=f"pick {at[0]}\n# Or else:\npick {at[1]}\n")
        self.assert_refused(run, "line 3: second pick")

    def test_names_a_bad_line_ahead_of_an_earlier_bad_correction(self):
        for second_line, message in [("", "line 1: no take"), ("Drop 1.24\n", "line 2: not understood"),
                                     ("skip 9\n", "line 2: no entry")]:
            self.assert_refused(self.trim(corrections="drop 0.1\n" + second_line), message)

    def test_skips_an_entry_that_was_not_read(self):
        for corrections in ["# She missed one.\n\nskip 2\n", "skip 2\nskip 2"]:
            rows = self.table(self.trim("1200", session=record([3, 3, 3]), corrections=corrections))
            self.assertEqual([(row["file"], row["word"]) for row in rows],
                             [("0001.wav", "tanta"), ("0003.wav", "t'anta"), ("0004.wav", "misk'i")])
            self.assertEqual(sorted(os.listdir(self.folder / "out")), ["0001.wav", "0003.wav", "0004.wav"])

    def test_numbers_entries_without_blank_lines_or_other_skips(self):
        run = self.trim(session=record([3, 3]), words=WORDS.replace("\n", "\n\n"), corrections="skip 1\nskip 4")
        self.assertEqual([(row["file"], row["word"]) for row in self.table(run)],
                         [("0002.wav", "thanta"), ("0003.wav", "t'anta")])

    def test_names_a_bad_line_in_place_of_a_skip(self):
        session = record([3, 3, 3])
        for line, reason in [("skip 5", "no entry"), ("skip 0", "no entry"), (f"skip {2**64 + 2}", "no entry"),
                             ("skip", "not understood"), ("skip 2 3", "not understood"), ("skip 2.5", "not understood"),
                             ("drop soon", "not understood"), ("drop 1,5", "not understood"), ("drop 9999", "no take")]:
            run = self.trim("1200", session=session, corrections=f"# She missed one.\n\n{line}\n")
            self.assert_refused(run, f"line 3: {reason}")

    def test_names_the_right_words_and_lines_after_a_skip(self):
        session = record([1, 3, 6])
        self.assert_refused(self.trim("1200", session=session, corrections="skip 1"),
                            "thanta at 1.8 s has one take, and misk'i at 8.1 s has five or more")
        run = self.trim("1200", session=session, corrections="skip 1\nskip 3")
        self.assert_refused(run, "found 3 groups for 2 words")
        self.assertIn("takes: 3, word: misk'i", run.stderr)
        self.assert_refused(self.trim("1200", session=session, corrections="skip 1\ndrop 0"), "line 2: no take")


class Listing(CallerTest):
    def test_a_refused_session_is_listed_corrected_and_saved(self):
        given = {"session": record([1, 3, 3, 1, 3]), "words": "tanta\nthanta\nt'anta\n"}
        self.assert_refused(self.trim("1200", **given), "found 5 groups for 3 words")
        rows = self.table(self.trim("1200", **given, flags=["--list"]))
        self.assertEqual([row["entry"] for row in rows], list("1222333----"))
        self.assertEqual([row["word"] for row in rows], ["tanta"] + ["thanta"] * 3 + ["t'anta"] * 3 + ["-"] * 4)
        self.assertEqual(sorted(row["use"] for row in rows), ["chosen"] * 5 + ["spare"] * 6)

        given["corrections"] = f"drop {rows[0]['at_s']}\ndrop {rows[7]['at_s']}\n"
        rows = self.table(self.trim("1200", **given, flags=["--list"]))
        self.assertEqual([row["entry"] for row in rows], list("-111222-333"))
        self.assertEqual([(at, row["word"]) for at, row in enumerate(rows, 1) if row["use"] == "dropped"],
                         [(1, "-"), (8, "-")])
        chosen = [row for row in rows if row["use"] == "chosen"]
        self.assertEqual([row["entry"] for row in chosen], ["1", "2", "3"])
        self.assertFalse((self.folder / "out").exists())

        saved = self.table(self.trim("1200", **given))
        self.assertEqual(sorted(os.listdir(self.folder / "out")), ["0001.wav", "0002.wav", "0003.wav"])
        for row, take in zip(saved, chosen, strict=True):
            self.assertEqual(row["word"], take["word"])
            self.assertTrue(float(row["start_s"]) < float(take["at_s"]) < float(row["end_s"]))

    def test_lists_the_times_and_the_faults_of_each_take(self):
        rows = self.table(self.trim("1200", session=record([1, 1, 1], knocked=[1], clipped=[2]), flags=["--list"]))
        self.assertEqual(list(rows[0]), "at_s start_s end_s entry word use snr_db clipped knock".split())
        self.assertEqual([(row["clipped"], row["knock"]) for row in rows], [("0", "0"), ("0", "1"), ("1", "0")])
        self.assertAlmostEqual(int(rows[0]["snr_db"]), int(rows[1]["snr_db"]) + 20, delta=1)
        for row, middle in zip(rows, middles([1, 1, 1])):
            for heading, offset in [("at_s", 0), ("start_s", -0.15), ("end_s", 0.15)]:
                self.assertRegex(row[heading], r"^\d+\.\d\d$")
                self.assertAlmostEqual(float(row[heading]), float(middle) + offset, delta=0.03)

    def test_lists_with_the_options_in_any_order(self):
        (self.folder / "fixes.txt").write_text("skip 2")
        session = record([1, 2, 5])
        options = [["--list"], ["--corrections", "fixes.txt"], ["--accept-uneven"]]
        for order in [*itertools.permutations(options[:2]), *itertools.permutations(options)]:
            rows = self.table(self.trim("1200", session=session, flags=sum(order, [])))
            self.assertEqual([row["entry"] for row in rows], list("13344444"))

    def test_lists_nothing_for_a_bad_setting_or_correction(self):
        for word_pause, corrections, message in [("0", "drop 0", "has to be positive"),
                                                 ("1000", "drop 0", "line 1: no take"),
                                                 ("1000", "skip 5", "line 1: no entry")]:
            run = self.trim(word_pause, flags=["--list"], corrections=corrections)
            self.assert_refused(run, message)
            self.assertEqual(run.stdout, "")

    def test_lists_a_session_with_no_groups(self):
        self.assertEqual(self.table(self.trim(session=record([]), flags=["--list"])), [])
        rows = self.table(self.trim(session=record([1]), flags=["--list"], corrections=f"drop {middles([1])[0]}"))
        self.assertEqual([row["use"] for row in rows], ["dropped"])


class MinimumLength(CallerTest):
    def saved(self, **given):
        """Trims a session, and returns the samples of each file."""
        clips = []
        for row in self.table(self.trim("3000", **given)):
            with wave.open(str(self.folder / "out" / row["file"])) as clip:
                clips.append(array.array("h", clip.readframes(clip.getnframes())))
        return clips

    def test_gives_only_a_short_word_the_minimum_length(self):
        pause = [0] * 32000
        session = in_quiet_room((pause + tone(400)) * 3 + pause + (pause + tone(900)) * 3 + pause)
        given = {"session": session, "words": "huk\nyachachiq\n"}
        plain = self.saved(**given)
        self.assertTrue(8000 <= len(plain[0]) <= 12800 and len(plain[1]) > 16000)
        self.assertEqual(self.saved(**given, flags=["--min-length", "0"]), plain)

        option = ["--min-length", "1000"]
        for flags in [option, [*option, "--accept-uneven"], ["--accept-uneven", *option]]:
            short, long = self.saved(**given, flags=flags)
            self.assertEqual((len(short), long), (16000, plain[1]))

    def test_saves_a_word_that_cannot_reach_the_minimum_length(self):
        [clip] = self.saved(session=record([1]), words="huk", flags=["--min-length", "10000"])
        self.assertEqual(len(clip), 16 * (1800 + 300 + 1000))

    def test_lists_with_a_minimum_length(self):
        (self.folder / "fixes.txt").write_text("skip 1")
        session = record([3])
        options = [["--list"], ["--corrections", "fixes.txt"]]
        plain = self.table(self.trim(session=session, flags=sum(options, [])))
        for order in itertools.permutations([*options, ["--min-length", "1000"]]):
            self.assertEqual(self.table(self.trim(session=session, flags=sum(order, []))), plain)

    def test_names_a_bad_minimum_length(self):
        for value in ["soon", "1.5", "10001", "-1", "", " 5", "+5", "1e3", "0x10", "1,000", str(2**64 + 5), "--list"]:
            self.assert_refused(self.trim(flags=["--min-length", value]), "--min-length needs", code=2)
        self.assert_refused(self.trim(flags=["--list", "--min-length"]), "--min-length needs", code=2)
        run = subprocess.run([PROGRAM, "--min-length"], cwd=self.folder, capture_output=True, text=True)
        self.assert_refused(run, "--min-length needs", code=2)

    def test_takes_only_one_minimum_length(self):
        for first, second in itertools.product(["0", "1000"], repeat=2):
            run = self.trim(flags=["--min-length", first, "--min-length", second])
            self.assert_refused(run, "--min-length can be given only once", code=2)


unittest.main(argv=sys.argv[:1])

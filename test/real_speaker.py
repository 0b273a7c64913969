#!/usr/bin/env python3
"""Checks the sound that comes out of the built page. A page test only sees the notes that go in."""
import sys
import time
import unittest

sys.dont_write_bytecode = True
from harness import SPEECH, STUDIO, browser, run_tests
from recording import ECHO_MS, Recording, clip, loudness, pitch_of, strength

# Leaves the page its real AudioContext, and lets a test get at that.
LIVE = """
    window.AudioContext = class extends AudioContext {
        constructor(options) { super(options); window.live = this }
    }"""

# Route 42 at Haraka. Each knock of its first phrase has a tick, a side and a pitch.
TICK_MS = 280
TWO_BARS_MS = 16 * TICK_MS
FIRST_PHRASE = [(0, "left", 56), (1, "left", 58), (2, "right", 68), (4, "right", 72),
                (8, "right", 70), (11, "right", 72), (12, "left", 58)]

# From Space to the cue's first note.
HANDOVER_MS = 120


def open_game(setup=STUDIO):
    browser.open("/?route=42", "localStorage.clear()\n" + setup)
    browser.press("p")


def play_until(ms):
    browser.run(f"studio.playUntil({ms})")


def finish():
    return Recording(browser.run("studio.finish()"))


class Sound(unittest.TestCase):
    def expect_cue_and_first_phrase(self, sound, pressed):
        cued = pressed + HANDOVER_MS
        self.assertAlmostEqual(sound.first_sound(pressed), cued, delta=0.5)
        knocks = sound.knocks(pressed, cued + 2 * TWO_BARS_MS)
        self.assertEqual(
            [(round(at), side, pitch) for at, side, pitch in knocks],
            [(cued + TWO_BARS_MS + tick * TICK_MS, *note) for tick, *note in FIRST_PHRASE])

    def test_each_knock_has_its_time_side_and_pitch(self):
        open_game()
        browser.press(" ")
        self.expect_cue_and_first_phrase(finish(), pressed=0)

    def test_a_try_is_heard_as_the_chases_phrase_and_stopping_it_drops_every_note(self):
        open_game()
        for key in ["r", " "]:
            browser.press(key)
        play_until(4640)  # The first knock is ringing.
        browser.press("Escape")
        play_until(6400)
        browser.press(" ")
        sound = finish()
        self.assertGreater(sound.first_sound(4640 + ECHO_MS), 6400)
        self.expect_cue_and_first_phrase(sound, pressed=6400)

    def test_a_foot_is_heard_at_once(self):
        open_game()
        browser.press("f")
        play_until(2000)
        browser.press("j")
        knocks = finish().knocks(0, 4000)
        self.assertEqual([(round(at), side, pitch) for at, side, pitch in knocks],
                         [(0, "left", 55), (2000, "right", 69)])

    def test_a_signal_is_heard_one_note_at_a_time(self):
        open_game()
        browser.press(" ")
        sound = finish()
        notes = [clip(sound.left, HANDOVER_MS + i * TICK_MS / 2 + 70, 70) for i in range(4)]
        self.assertEqual([pitch_of(note) for note in notes], [65, 72, 65, 72])
        self.assertLess(strength(notes[1], 65), strength(notes[0], 65) / 5)

    def test_the_cart_stands_out_from_the_band(self):
        open_game()
        browser.press(" ")
        sound = finish()

        # The shaker opens both of these bars, and the cart only the second.
        band, cart = (loudness(clip(sound.left, HANDOVER_MS + bar * 8 * TICK_MS, 50))
                      for bar in [1, 2])
        self.assertGreater(cart, 4 * band)

    def test_a_pause_drops_every_note_and_carrying_on_brings_none_of_them_back(self):
        for pause in [lambda: browser.press("Escape"),
                      lambda: browser.run("dispatchEvent(new Event('blur'))")]:
            open_game()
            browser.press(" ")
            play_until(4640)  # The first knock is ringing.
            pause()
            self.assertIn("Paused.", browser.text("#caption"))
            play_until(6400)
            browser.press(" ")
            sound = finish()
            self.assertLess(loudness(clip(sound.left, 4641, 20)),
                            loudness(clip(sound.left, 4620, 20)) / 10)
            self.assertEqual(sound.knocks(4641, 6400), [])
            self.assertGreater(sound.first_sound(4640 + ECHO_MS), 6400)
            self.expect_cue_and_first_phrase(sound, pressed=6400)

    def test_the_guide_speaks_and_cuts_its_last_words_short(self):
        open_game(STUDIO + SPEECH)
        browser.press(" ")
        self.assertEqual(browser.run("speech"), [
            "(cut)", "Haraka. Quick. Low is left, high is right.",
            "(cut)", "Listen, then echo. Moi Avenue."])

    def test_a_browser_with_no_speech_still_plays(self):
        open_game(STUDIO + "delete window.speechSynthesis")
        browser.press(" ")
        self.expect_cue_and_first_phrase(finish(), pressed=0)

    def test_a_browser_with_no_sound_says_so(self):
        open_game("delete window.AudioContext")
        browser.press(" ")
        self.assertIn("can't make sound", browser.text("#caption"))


# The page's clock is a minute ahead of the music's, and each key is handled 70 ms after it's struck.
BUSY_PAGE = """
    window.sinceBlock = 0
    performance.now = () => 60000 + 1000 * (window.studio?.currentTime ?? 0) + sinceBlock
    Object.defineProperty(Event.prototype, "timeStamp", { get: () => performance.now() - 70 })"""


class Clock(unittest.TestCase):
    def expect_delay(self, delay, speaker, is_smooth=False):
        """Taps on both edges of "Spot on", which finds an error of one millisecond either way."""
        open_game(STUDIO + BUSY_PAGE)
        browser.press(" ")
        browser.run(f"void Object.assign(studio, {{ {speaker} }})")
        remarks = []
        for (tick, side, _), off in zip(FIRST_PHRASE, [-46, -45, 45, 46]):
            handled = HANDOVER_MS + 2 * TWO_BARS_MS + tick * TICK_MS + delay + off + 70

            # The music's clock moves in blocks, and only a timestamp can see between them.
            since_block = handled % 16 if is_smooth else 0
            browser.run(f"""
                sinceBlock = {since_block}
                void Object.defineProperty(studio, "currentTime",
                    {{ value: {(handled - since_block) / 1000}, configurable: true }})""")
            browser.press("f" if side == "left" else "j")
            remarks.append(browser.text(f".pad.{side} .flash"))
        self.assertEqual(remarks, ["A touch early", "Spot on", "Spot on", "A touch late"])

    def test_the_outputs_own_timestamp_is_believed_first(self):
        self.expect_delay(310, is_smooth=True, speaker="""
            outputLatency: 0.02,
            getOutputTimestamp: () => ({
                contextTime: studio.currentTime - 0.31,
                performanceTime: performance.now() - sinceBlock,
            })""")

    def test_without_a_timestamp_both_reported_delays_count(self):
        self.expect_delay(190, "outputLatency: 0.18")

    def test_an_old_browser_reports_only_its_own_delay(self):
        self.expect_delay(30, "baseLatency: 0.03")

    def test_a_timestamp_that_cant_be_right_is_ignored(self):
        for stamp in ["{}", "{ contextTime: 0, performanceTime: 0 }",
                      "{ contextTime: 0.001, performanceTime: performance.now() }"]:
            with self.subTest(stamp):
                self.expect_delay(190, f"outputLatency: 0.18, getOutputTimestamp: () => ({stamp})")

    def test_a_live_context_runs_the_chase_and_space_wakes_it(self):
        open_game(LIVE)
        browser.press("l")
        browser.press(" ")
        browser.wait_for("live.currentTime > 0")

        # A phone does this when a call comes.
        browser.run("live.suspend()")
        browser.wait_for("document.querySelector('[aria-label=Paused]')")
        browser.press(" ")
        browser.wait_for("live.state === 'running'")

        # Nobody runs, so the first phrase is a stumble. A busy machine may say so late, never early.
        browser.wait_for("document.querySelector('#lead').textContent === 'Three bars'")
        self.assertGreater(1000 * browser.run("live.currentTime"),
                           HANDOVER_MS + 2 * TWO_BARS_MS + 13 * TICK_MS)


CUT = "The sound stopped. Space takes this phrase again, and Escape gives up."


class Cuts(unittest.TestCase):
    def set_off(self):
        open_game(LIVE)
        browser.press("l")
        browser.press(" ")
        browser.wait_for("live.currentTime > 0.5")

    def test_suspending_the_sound_pauses_the_chase(self):
        self.set_off()
        browser.run("live.suspend()")
        time.sleep(1)
        self.assertEqual(browser.text("#caption"), CUT)
        browser.press("f")
        browser.wait_for("live.state === 'running'")
        browser.wait_for("document.querySelector('[aria-label=Paused]')")
        self.assertEqual(browser.text("#caption"), CUT)
        self.assertIn("Carry on", browser.text(".deck"))

    def test_a_cut_that_is_over_at_once_still_pauses_the_chase(self):
        self.set_off()
        browser.run("""
            live.addEventListener("statechange", () => setTimeout(() => live.resume()), { once: true })
            live.suspend()""")
        time.sleep(1)
        self.assertEqual(browser.text("#caption"), CUT)

    def test_sound_has_three_seconds_to_start(self):
        open_game(LIVE + """
            window.AudioContext = class extends AudioContext {
                constructor(options) { super(options); this.suspend() }
                resume() { return new Promise(() => {}) }
                allow() { return super.resume() }
            }""")
        browser.press("l")
        for _ in range(2):
            pressed = time.monotonic()
            browser.press(" ")
            browser.wait_for_drawing()
            browser.wait_for("document.querySelector('#caption').textContent.includes('stopped')")
            self.assertGreater(time.monotonic() - pressed, 2.99)
            self.assertEqual(browser.text("#caption"), CUT)

        browser.run("void setTimeout(() => live.allow(), 2000)")
        browser.press(" ")
        browser.wait_for("live.currentTime > 2")
        self.assertEqual(browser.text("#caption"), "Two bars behind. Listen.")


if __name__ == "__main__":
    run_tests()

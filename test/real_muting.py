#!/usr/bin/env python3
"""Checks that nothing comes out of the built page while it's muted, and what does afterward."""
import sys
import unittest

sys.dont_write_bytecode = True
from harness import SPEECH, STUDIO, browser, run_tests
from recording import Recording


def open_game(is_muted=False):
    """Route 42 at Haraka, whose first knock comes 4,600 ms after Space or S."""
    saved = f"{{ pace: 'run', is_muted: {str(is_muted).lower()} }}"
    setup = f"localStorage.settings = JSON.stringify({saved})\nwindow.tapeSeconds = 9\n"
    browser.open("/?route=42", setup + STUDIO + SPEECH)


def record(*presses):
    """Each press is a time and some keys. The times are whole blocks of samples, of 8 ms each."""
    for at, keys in presses:
        if at > 0:
            browser.run(f"studio.playUntil({at})")
        for key in keys:
            browser.press(key)
    return Recording(browser.run("studio.finish()"))


def knocks(sound, start):
    return [(round(at), side, pitch) for at, side, pitch in sound.knocks(start, 8000)]


class Muting(unittest.TestCase):
    def test_a_chase_is_silent_at_once_even_its_echo_and_stays_so_until_space(self):
        open_game()
        sound = record((0, " "), (4640, "m"), (4800, "f "), (5200, "m"), (7200, " "))
        self.assertAlmostEqual(sound.first_sound(4632), 4632, delta=0.5)
        self.assertAlmostEqual(sound.first_sound(4640), 7320, delta=0.5)

    def test_no_muted_footstep_is_heard_afterward(self):
        open_game()
        sound = record((0, "f"), (40, "mj"), (80, "m"), (2000, "f"))
        self.assertAlmostEqual(sound.first_sound(40), 2000, delta=0.5)
        self.assertEqual(knocks(sound, 40), [(2000, "left", 55)])

    def test_a_showing_comes_back_where_it_has_got_to(self):
        for opens_muted, presses in [(False, [(0, "rs"), (2400, "m")]), (True, [(0, "rs")])]:
            with self.subTest(opens_muted=opens_muted):
                open_game(opens_muted)
                sound = record(*presses, (5600, "m"))
                self.assertGreaterEqual(sound.first_sound(presses[-1][0]), 5600)
                self.assertEqual(knocks(sound, 5600),
                                 [(5720, "right", 72), (6840, "right", 70), (7680, "right", 72),
                                  (7960, "left", 58)])

    def test_the_guide_is_cut_short_even_as_it_says_that_it_is_off(self):
        for key in ["h", "r", "v"]:
            with self.subTest(key):
                open_game()
                browser.press(key)
                browser.wait_for_drawing()
                self.assertNotEqual(browser.run("speech.splice(0).at(-1)"), "(cut)")
                for later in ["m", "Escape", "p"]:
                    browser.press(later)
                    browser.wait_for_drawing()
                self.assertEqual(browser.run("speech"), ["(cut)"])

    def test_another_tab_can_mute_one_that_is_getting_no_frames(self):
        open_game()
        browser.press("r")
        browser.wait_for_drawing()
        browser.run("""
            window.requestAnimationFrame = () => 0
            speech.length = 0
            const other = document.body.appendChild(document.createElement("iframe"))
            other.contentWindow.localStorage.settings = '{"is_muted": true}'
        """)
        browser.wait_for("speech.join() === '(cut)'")


if __name__ == "__main__":
    run_tests()

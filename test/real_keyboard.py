#!/usr/bin/env python3
"""Checks what the built page does with keys that a page test can't press as a browser would."""
import os
import signal
import sys
import unittest

sys.dont_write_bytecode = True
from chromium import KEYS, Chromium

# Keeps only the speech that the browser would allow.
LISTENER = """
    localStorage.clear()
    window.heard = []
    speechSynthesis.speak = utterance => {
        if (navigator.userActivation.hasBeenActive) heard.push(utterance.text)
    }"""


def setUpModule():
    global browser
    browser = Chromium(os.environ["SITE"])
    unittest.addModuleCleanup(browser.close)


class Welcome(unittest.TestCase):
    def expect_one_welcome_after(self, first_key):
        browser.open("/", LISTENER)
        for key in [first_key, "f", "j"]:
            browser.press(key)
        self.assertEqual([words.split(".")[0] for words in browser.run("heard")],
                         ["Catch the Coconut Cart"])

    def test_it_is_heard_after_a_first_press_of_shift(self):
        self.expect_one_welcome_after("Shift")

    def test_it_is_heard_once_whichever_stray_key_comes_first(self):
        for key in sorted(KEYS.keys() - {" ", "Shift"}) + ["g"]:
            with self.subTest(key):
                self.expect_one_welcome_after(key)


class Layouts(unittest.TestCase):
    def test_h_opens_the_help_on_a_dvorak_keyboard(self):
        browser.open("/", LISTENER)
        browser.press("h", code="KeyJ")
        self.assertIn("Got it", browser.text("body"))


if __name__ == "__main__":
    # If Chromium hangs, ending it fails the tests that are left.
    signal.signal(signal.SIGALRM, lambda *_: browser.process.kill())
    signal.alarm(300)
    unittest.main()

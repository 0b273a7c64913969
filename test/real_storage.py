#!/usr/bin/env python3
"""Checks the built page with storage that's really full, or blocked, which a page test can't be."""
import sys
import unittest

sys.dont_write_bytecode = True
from harness import browser, run_tests

WARNING = "This device won't keep your settings or scores."

FULL = """
    localStorage.clear()
    localStorage.filler = ""
    for (let size = 1 << 23; size >= 1; size >>= 1) {
        try { localStorage.filler += "x".repeat(size) } catch {}
    }"""

BLOCKED = """
    Object.defineProperty(window, "localStorage", {
        get() { throw new DOMException("Access is denied.", "SecurityError") }
    })"""


class Storage(unittest.TestCase):
    def test_only_the_first_failed_save_is_told_and_no_notice_appears(self):
        for name, setup in [("full", FULL), ("blocked", BLOCKED)]:
            with self.subTest(name):
                browser.open("/", setup)
                for key, answer in [
                    ("r", "Phrase 1, .* Escape goes back."),
                    ("Escape", "Back at the Tusks. Press Space to run."),
                    ("p", f"Haraka. Quick. Low is left, high is right. {WARNING}"),
                    ("l", "Lights out."),
                    ("p", "Mbio. Flat out, with trickier footwork."),
                ]:
                    browser.press(key)
                    self.assertRegex(browser.text("#caption"), f"^{answer}$")
                    self.assertEqual(browser.run("document.body.innerText"),
                                     browser.run("document.querySelector('#game').innerText"))


if __name__ == "__main__":
    run_tests()

#!/usr/bin/env python3
"""Checks what the built page does with keys that a page test can't press as a browser would."""
import sys
import unittest

sys.dont_write_bytecode = True
from chromium import KEYS
from harness import browser, run_tests

# Keeps only the speech that the browser would allow.
LISTENER = """
    localStorage.clear()
    window.heard = []
    speechSynthesis.speak = utterance => {
        if (navigator.userActivation.hasBeenActive) heard.push(utterance.text)
    }"""


class Welcome(unittest.TestCase):
    def expect_one_welcome_after(self, first_key):
        browser.open("/", LISTENER)
        for key in [first_key, "f", "j"]:
            browser.press(key)
        self.assertEqual([words.split(".")[0] for words in browser.run("heard")],
                         ["Catch the Coconut Cart"])

    def test_it_is_heard_after_a_first_press_of_shift(self):
        self.expect_one_welcome_after("Shift")

    def test_it_is_heard_once_whichever_stray_key_comes_first(self):
        for key in sorted(KEYS.keys() - {" ", "Shift"}) + ["g"]:
            with self.subTest(key):
                self.expect_one_welcome_after(key)


# What each layout types along its three rows of letters.
PLACES = [{";": "Semicolon", ",": "Comma", ".": "Period"}.get(key, f"Key{key.upper()}")
          for key in "qwertyuiopasdfghjkl;zxcvbnm,."]
LAYOUTS = {
    "American": "qwertyuiopasdfghjkl;zxcvbnm,.",
    "French": "azertyuiopqsdfghjklmwxcvbn,;:",
    "Dvorak": "',.pyfgcrlaoeuidhtns;qjkxbmwv",
    "Colemak": "qwfpgjluy;arstdhneiozxcvbkm,.",
    "Russian": "йцукенгшщзфывапролджячсмитьбю",
    "Greek": ";ςερτυθιοπασδφγηξκλ΄ζχψωβνμ,.",
}


def press_letter(layout, letter):
    """A keyboard for another alphabet also has the Latin letters printed in their usual places."""
    place = (layout if letter in layout else LAYOUTS["American"]).index(letter)
    browser.press(layout[place], code=PLACES[place])


class Layouts(unittest.TestCase):
    def test_h_opens_the_help_on_a_dvorak_keyboard(self):
        browser.open("/", LISTENER)
        browser.press("h", code="KeyJ")
        self.assertIn("Got it", browser.text("body"))

    def test_every_letter_that_the_guide_names_works_on_every_layout(self):
        for name, layout in LAYOUTS.items():
            with self.subTest(name):
                browser.open("/", LISTENER)
                for letter, answer in [("p", "Haraka."), ("n", "Route "), ("l", "Lights out."),
                                       ("h", "Listen, then echo."), ("d", "twelve knocks"),
                                       ("v", "Spoken guide off.")]:
                    press_letter(layout, letter)
                    browser.wait_for_drawing()
                    self.assertIn(answer, browser.run("heard.splice(0).join()"))
                    browser.press("Escape")
                    browser.wait_for("!document.querySelector('dialog')")

    def test_a_rehearsals_letters_work_on_every_layout(self):
        for name, layout in LAYOUTS.items():
            with self.subTest(name):
                browser.open("/", LISTENER)
                for letter, answer in [("r", "two bars behind."), ("g", "one bar behind."),
                                       ("s", "my echo.")]:
                    press_letter(layout, letter)
                    self.assertIn(answer, browser.text("#caption"))

    def test_m_works_on_every_layout_even_in_the_help(self):
        for name, layout in LAYOUTS.items():
            with self.subTest(name):
                browser.open("/", LISTENER)
                press_letter(layout, "m")
                self.assertEqual(browser.text("#caption"), "Muted. M brings the sound back.")
                press_letter(layout, "h")
                browser.wait_for("document.querySelector('dialog')")
                press_letter(layout, "m")
                self.assertEqual(browser.run("heard"), ["Sound on."])

    def test_in_a_chase_the_feet_are_both_the_keys_with_bumps_and_f_and_j(self):
        for name, layout in LAYOUTS.items():
            with self.subTest(name):
                browser.open("/", LISTENER)
                browser.press(" ")
                pads = []
                for code in ["KeyF", "KeyJ"]:
                    browser.press(layout[PLACES.index(code)], code=code)
                    pads.append(browser.text(".pad:has(.flash) strong"))
                for letter in "fj":
                    press_letter(layout, letter)
                    pads.append(browser.text(".pad:has(.flash) strong"))
                self.assertEqual(pads, ["F", "J", "F", "J"])


if __name__ == "__main__":
    run_tests()

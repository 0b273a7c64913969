#!/usr/bin/env python3
"""Records whole chases in Chromium, and weighs the cart against the band. It takes some minutes.

    stet build && SITE=site/tmp/site slow/real_balance.py
"""
import json
import math
import pathlib
import sys
import unittest

HERE = pathlib.Path(__file__).resolve().parent
sys.dont_write_bytecode = True
sys.path.insert(0, str(HERE.parent / "test"))
from harness import STUDIO, browser, run_tests

DESK = STUDIO + (HERE / "desk.js").read_text()
CART = ["stones", "steps", "planks", "coconuts"]
BAND = ["shaker", "bass_drum", "hand_drum", "oud", "horn"]
CHASES = [(1, "jog"), (42, "run"), (777, "sprint")]
TICK_MS = {"jog": 320, "run": 280, "sprint": 240}
GAP_TICKS = {"Three bars": 24, "Two bars": 16, "One bar": 8, "One beat": 2}


def record(route, pace, is_faultless, voices=None):
    """Records a chase with only those voices. Returns the times of each phrase's knocks."""
    settings = json.dumps({"pace": pace, "is_dark": True})
    browser.open(f"/?route={route}", f"""{DESK}
        localStorage.settings = '{settings}'
        window.tapeSeconds = {160 if is_faultless else 265}
        desk.solo = {json.dumps(voices)}""")
    browser.press(" ")
    phrases = []
    for _ in range(14 if is_faultless else 16):
        gap_ms = GAP_TICKS[browser.text("#lead")] * TICK_MS[pace]
        knocks = browser.run(f"desk.notes.splice(0).filter(note => {CART}.includes(note.voice))")
        phrases.append([knock["at"] for knock in knocks])
        for knock in knocks if is_faultless else []:
            browser.run(f"studio.playUntil({knock['at'] + gap_ms})")
            browser.press("f" if knock["pan"] < 0 else "j")

        # Every phrase opens with a knock, and is judged after thirteen ticks.
        browser.run(f"studio.playUntil({knocks[0]['at'] + gap_ms + 14 * TICK_MS[pace]})")
        browser.wait_for(f"desk.notes.some(note => {CART}.includes(note.voice))")
    browser.run("desk.mixDown()")
    return phrases


def decibels(louder, quieter):
    return 10 * math.log10(louder / quieter)


class Balance(unittest.TestCase):
    def power_at_each_knock(self, *chase):
        knocks = sum(record(*chase), [])
        return browser.run(f"{knocks}.map(at => desk.power(desk.midrange, at, 100))")

    def test_every_knock_is_six_decibels_over_the_band(self):
        for route, pace in CHASES:
            for is_faultless in [False, True]:
                with self.subTest(route=route, is_faultless=is_faultless):
                    cart = self.power_at_each_knock(route, pace, is_faultless, CART)
                    band = self.power_at_each_knock(route, pace, is_faultless, BAND)
                    worst = min(map(decibels, cart, band))
                    print(f"Route {route}, {is_faultless=}: the worst knock is {worst:.1f} dB over")
                    self.assertGreaterEqual(worst, 6)

    def test_the_unison_is_seven_decibels_over_the_last_phrase_and_nothing_clips(self):
        for route, pace in CHASES:
            with self.subTest(route=route):
                last_phrase, tick = record(route, pace, True)[-1][0], TICK_MS[pace]
                self.assertLess(browser.run("desk.peak"), 0.95)

                # The last phrase and its echo take eighteen ticks, and then a drum rolls for a bar.
                for mix in ["desk.mono", "desk.midrange"]:
                    phrase, unison = (
                        browser.run(f"desk.power({mix}, {last_phrase + start * tick}, {length * tick})")
                        for start, length in [(0, 18), (26, 32)])
                    print(f"Route {route}, {mix}: the unison is {decibels(unison, phrase):.1f} dB over")
                    self.assertGreaterEqual(decibels(unison, phrase), 7)


if __name__ == "__main__":
    run_tests(seconds=1200)

"""What every script shares: one Chromium with the built site, and a limit on its time."""
import atexit
import os
import pathlib
import signal
import unittest

from chromium import Chromium

STUDIO = pathlib.Path(__file__).with_name("studio.js").read_text()

# Lists what the guide says, and each time that it's cut short.
SPEECH = """
    window.speech = []
    speechSynthesis.cancel = () => speech.push("(cut)")
    speechSynthesis.speak = utterance => speech.push(utterance.text)"""

browser = Chromium(os.environ["SITE"])
atexit.register(browser.close)


def run_tests(seconds=300):
    # If Chromium hangs, ending it fails the tests that are left.
    signal.signal(signal.SIGALRM, lambda *_: browser.process.kill())
    signal.alarm(seconds)
    unittest.main()

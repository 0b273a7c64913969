"""Listens to the samples that studio.js recorded. Times are in milliseconds."""
import array
import base64
import cmath

SAMPLES_PER_MS = 48

# The streets echo for a second after the last note.
ECHO_MS = 1000


class Recording:
    def __init__(self, ears):
        self.left, self.right = (array.array("f", base64.b64decode(ear)) for ear in ears)

        # The band and the cues are in the middle, so the difference between the ears is the cart.
        self.sides = [right - left for left, right in zip(self.left, self.right)]

    def first_sound(self, start):
        """When the silence after `start` ends, or None if it never does."""
        for i in range(round(start * SAMPLES_PER_MS), len(self.left)):
            if abs(self.left[i]) + abs(self.right[i]) > 0.0001:
                return i / SAMPLES_PER_MS
        return None

    def knocks(self, start, end):
        """The time, the side and the pitch of each loud note that comes from one side."""
        found, i = [], round(start * SAMPLES_PER_MS)
        while i < end * SAMPLES_PER_MS:
            if abs(self.sides[i]) > 0.12:
                at = i / SAMPLES_PER_MS
                found.append((at, self.side(at), pitch_of(clip(self.sides, at, 100))))
                i += 200 * SAMPLES_PER_MS
            i += 1
        return found

    def side(self, at):
        left, right = (loudness(clip(ear, at, 50)) for ear in [self.left, self.right])
        return "left" if left > 2 * right else "right" if right > 2 * left else "middle"


def clip(samples, at, length):
    return samples[round(at * SAMPLES_PER_MS):round((at + length) * SAMPLES_PER_MS)]


def loudness(samples):
    return (sum(sample * sample for sample in samples) / len(samples)) ** 0.5


def strength(samples, pitch):
    """How much there is of one MIDI note."""
    turn = 2j * cmath.pi * 440 * 2 ** ((pitch - 69) / 12) / (1000 * SAMPLES_PER_MS)
    return abs(sum(sample * cmath.exp(turn * i) for i, sample in enumerate(samples))) / len(samples)


def pitch_of(samples):
    return max(range(40, 96), key=lambda pitch: strength(samples, pitch))

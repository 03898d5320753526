"""How the scripts run the built program, and read its summary."""
import os
import subprocess
from dataclasses import dataclass, field
from pathlib import Path

HARMONICS = dict(zip("c3 g3 c4 e4 g4 bb4 c5 d5 e5 f5 g5 a5 bb5 b5 c6".split(), range(2, 17)))


@dataclass
class Valley:
    """All that one run gave, and the processor time that it took."""

    svg: str
    wav: bytes
    summary: str
    seconds: float = field(compare=False)

    def words_of(self, label):
        return dict(line.split(": ") for line in self.summary.splitlines())[label].split()

    def delays(self):
        """Each ridge's delay in beats, from the nearest."""
        return [0] + [float(word.strip(",")) for word in self.words_of("echoes")[:-2]]

    def notes_after(self, delay):
        """Each note's pitch, with the beats on which it starts and ends. A rest has no pitch."""
        start = delay
        for word in self.words_of("tune"):
            name, _, beats = word.partition(":")
            end = start + float(beats or 1)
            yield None if name == "r" else HARMONICS[name], start, end
            start = end

    def beats(self):
        """The beat on which the last echo ends."""
        return max(end for _, _, end in self.notes_after(self.delays()[-1]))


def run(arguments, title=None, is_printed=False):
    """Saves the sound, and saves or prints the picture."""
    command = [os.environ["PROGRAM"], *arguments.split(), "--wav", "valley.wav"]
    command += [] if title is None else ["--title", title]
    command += [] if is_printed else ["-o", "valley.svg"]

    before = os.times().children_user
    done = subprocess.run(command, capture_output=True, text=True, check=True)
    seconds = os.times().children_user - before

    svg = done.stdout if is_printed else Path("valley.svg").read_text()
    return Valley(svg, Path("valley.wav").read_bytes(), done.stderr, seconds)

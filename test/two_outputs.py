#!/usr/bin/env python3
"""Sends the picture and the sound to one place, and to two, by every pair of routes.

Apart, both arrive whole. Together, the picture arrives whole and alone, and the command fails.
Either way, the whole summary comes before any error.
"""
import itertools
import pathlib
import subprocess
import tempfile

# How each route sends an output to a file. Those with a ">" go through standard output.
PICTURE_ROUTES = ["-o {}", "-o ./{}", "-o link-to-{}", "> {}", ">> {}", "-o /dev/stdout > {}"]
SOUND_ROUTES = ["--wav {}", "--wav link-to-{}", "--wav /dev/stdout > {}", "--wav /dev/fd/1 > {}"]
SUMMARY = [b"tune: c4 e4", b"echoes: 1, 2, 3 beats late", b"pennants: 3 strings"]


def run(arguments, existing=()):
    """Returns the exit code, what came down the pipe, and the files a and b."""
    with tempfile.TemporaryDirectory(dir=".") as name:
        folder = pathlib.Path(name)
        files = [folder / "a", folder / "b"]
        for file in files:
            (folder / f"link-to-{file.name}").symlink_to(file.name)
            if file.name in existing:
                file.touch()
        command = f'"$PROGRAM" c4 e4 {arguments}'
        done = subprocess.run(command, shell=True, cwd=folder, capture_output=True)
        lines = done.stderr.splitlines()
        assert lines[:3] == SUMMARY and len(lines[3:]) == done.returncode, (arguments, lines)
        return done.returncode, done.stdout, *(f.read_bytes() if f.exists() else b"" for f in files)


_, _, PICTURE, SOUND = run("-o a --wav b")
assert PICTURE.startswith(b"<svg") and SOUND.startswith(b"RIFF")

cases = {
    "--wav b": (0, PICTURE, b"", SOUND),
    "-o a --wav /dev/stdout": (0, SOUND, PICTURE, b""),
    "--wav missing/b": (1, PICTURE, b"", b""),
    "-o a --wav .": (1, b"", PICTURE, b""),
    "--wav /dev/stdout": (1, PICTURE, b"", b""),
    "-o /dev/stdout --wav /dev/stdout": (1, PICTURE, b"", b""),
}
for picture, sound in itertools.product(PICTURE_ROUTES, SOUND_ROUTES):
    cases[f"{sound.format('a')} {picture.format('a')}"] = (1, b"", PICTURE, b"")
    if not (">" in picture and ">" in sound):  # There's only one standard output.
        cases[f"{sound.format('b')} {picture.format('a')}"] = (0, b"", PICTURE, SOUND)

wrong = [
    arguments
    for arguments, expected in cases.items()
    if any(run(arguments, existing) != expected for existing in ([], ["a", "b"]))
]
assert not wrong, f"{len(wrong)} of {len(cases)} went wrong:\n" + "\n".join(wrong)

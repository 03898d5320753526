"""The tunes that several scripts try, as the program's arguments."""
from program import HARMONICS

SLOW_CALL = (
    "g4:1.5 c5:0.5 e5:3 r d5:0.5 c5:0.5 d5:1.5 g4:0.5 g4:2 r e4:1.5 g4:0.5 c5 e5 d5:1.5 g4:0.5 c5:4"
)
QUICK_CALL = "c4:0.5 e4:0.5 g4 c5:0.5 g5:0.5 r " * 7 + "c4:0.5 e4:0.5 g4 c5:0.5 g5:0.5 c5"
LONG_CALL = "g4 c5 e5:2 d5 c5 g4:2 e4 g4 c5:2 d5 e5 d5:2 g4 c5 e5:2 g5 e5 c5:2 g4 e4 g4:2 c5:4"
PLAIN_CALL = "g4:2 c5:2 e5:4 d5:2 g4:3 e4:3 c5:6"
WIDEST_LEAPS = "c3 c6 " * 24
LONG_REST = "g4 r:6 c5 e5:2"
NARROWEST_ROW = "c4:0.5 " * 47 + "c4:8.5"

# These have dozens of strings.
CROWDED = ["c4 e4 g4 c5 e5 g5 " * 8, WIDEST_LEAPS, LONG_CALL, SLOW_CALL, QUICK_CALL]

# These have a few wide notes, whose heavy brushwork lies behind the strings.
SPARSE = [
    "g4 c5 e5",
    "c3 g3:8 e5 g3",
    "c5 c5 d5 f5 --ridges 3",
    "c4:2",
    f"{LONG_REST} --ridges 3",
    "g4 r c5:2",
    "g4:1.5 c5:0.5 e5:2",
    "--seed 1",
]

# The extremes of length and pitch, with half beats, rests, tempos and seeds, on 3 and 4 ridges.
EVERY_KIND = [
    f"{arguments} --ridges {ridges}"
    for arguments in [
        PLAIN_CALL,
        "c4",
        "c6:48",
        "g4:22 c3 d5 bb5 g3:17",
        "c4 " * 48,
        WIDEST_LEAPS,
        " ".join(list(HARMONICS) * 3) + " c3:3",
        "c4:0.5",
        LONG_REST,
        "r:2.5 G4 R:0.5 r:0.5 c5:2 r",
        "g4:1.5 c5:0.5 e5:2",
        f"{SLOW_CALL} --tempo 72",
        f"{QUICK_CALL} --tempo 240",
        NARROWEST_ROW,
        *(f"--seed {seed}" for seed in range(6)),
    ]
    for ridges in (3, 4)
]

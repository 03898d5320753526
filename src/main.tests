// These tests run the real main on a simulated machine.
import server/scenarios { CommandResult, read_file, read_file_bytes, run_command }
import ./tunes

fn with_tool(scene: fn()) { scenarios.run(main, autostart: false, scene) }

test "notes come as several arguments or as one" with scenarios {
  with_tool(() => {
    expect run_command("g4 C5:1 e5:2").stderr.starts_with("tune: g4 c5 e5:2\n")
    expect run_command("'g4 c5 e5:2'") == run_command("g4 c5 e5:2")
  })
}

test "a wrong note is refused with the notes that would do" with scenarios {
  with_tool(() => {
    expect run_command("c4 d4") == CommandResult {
      exit_code: 2,
      stderr: "valley: \"d4\" isn't an alphorn note. It can play "
        + "c3 g3 c4 e4 g4 bb4 c5 d5 e5 f5 g5 a5 bb5 b5 c6\n",
    }
  })
}

test "a wrong length, or a tune that's empty or too long, is refused with the reason"
    with scenarios {
  with_tool(() => {
    for (notes, reason) in [
      ("c4:0", "the length in \"c4:0\" should be 0.5 to 48 beats, as in 2 or 1.5"),
      ("' '", "the tune has no notes"),
      ("r r:2", "the tune has no notes"),
      ("c4:48 e4", "a tune of more than 48 beats couldn't be read from the ridges"),
      ("c4:32.5", "with half beats, a tune of more than 32 beats couldn't be read from the ridges"),
      (
        "c4:0.5 ".repeat(49),
        "a tune of more than 48 notes and rests couldn't be read from the ridges",
      ),
    ] {
      expect run_command(notes) == CommandResult { exit_code: 2, stderr: "valley: {reason}\n" }
    }
  })
}

test "the summary gives the tune, its delays and its strings" with scenarios {
  with_tool(() => {
    expect run_command("--seed 1").stderr
      == "tune: g4:2 c5:3 bb4:3 e4:2 g3:3 e4:3 c4:6\nechoes: 8, 17, 25 beats late\npennants: 20 strings\n"
  })
}

test "the summary writes half beats as .5, and whole ones plainly" with scenarios {
  with_tool(() => {
    expect run_command("g4:1.5 c5:0.5 e5:2").stderr
      == "tune: g4:1.5 c5:0.5 e5:2\nechoes: 1.5, 3, 4.5 beats late\npennants: 14 strings\n"
  })
}

test "the summary gives the tune with its rests tidied, and counts no strings for them"
    with scenarios {
  with_tool(() => {
    expect run_command("r:2.5 G4 R:0.5 r:0.5 c5:2 r").stderr
      == "tune: g4 r c5:2\nechoes: 1, 2, 3 beats late\npennants: 6 strings\n"
    expect run_command("r:2.5 G4 R:0.5 r:0.5 c5:2 r") == run_command("g4 r c5:2")
    expect run_command("g4 r:6 c5 e5:2 --ridges 3").stderr
      == "tune: g4 r:6 c5 e5:2\nechoes: 4, 8 beats late\npennants: 1 string\n"
  })
}

test "with a tempo, and only then, the summary says how far away the cliffs are" with scenarios {
  with_tool(() => {
    expect run_command("--seed 1 --tempo 64").stderr
      == run_command("--seed 1").stderr + "cliffs: 1275, 2709, 3984 m away\n"
    expect run_command("c4 --ridges 3 --tempo 200").stderr.ends_with("\ncliffs: 51, 102 m away\n")
  })
}

test "the tempo is 200 unless it's given, and changes the sound but not the picture"
    with scenarios {
  with_tool(() => {
    usual = run_command("c4:1.5 r e4 --wav usual.wav")
    for tempo in [40, 200, 240] {
      expect run_command("c4:1.5 r e4 --tempo {tempo} --wav given.wav").stdout == usual.stdout
      expect (read_file_bytes("given.wav") == read_file_bytes("usual.wav")) == (tempo == 200)
    }
  })
}

test "a refusal exits with 2, saves nothing and prints no summary" with scenarios {
  with_tool(() => {
    for (arguments, message) in [
      ("c4 --tempo 39", "40 to 240"),
      ("c4 --tempo 241", "40 to 240"),
      ("c4 --tempo 72.5", "--tempo"),
      ("c4:16 r:0.5 g4:16", "32"),
      ("g4 c5:1.25 e5", "c5:1.25"),
      ("r:2", "no notes"),
      ("c4 d4", `"d4" isn't an alphorn note`),
      ("c4 --seed 7", "not both"),
      ("c4:0.5 ".repeat(49), "48 notes and rests"),
      (`g4 c5 e5 --title "ABCDEFGHIJKLMNOPQRSTUVWXYZ0123456789.,'-A"`, "40"),
      ("g4 c5 e5 --title '   '", "40"),
      ("g4 c5 e5 --title ''", "40"),
      ("g4 c5 e5 --title 'Berg & Tal!'", `"&"`),
    ] {
      done = run_command("{arguments} -o valley.svg --wav valley.wav")
      expect done.exit_code == 2 and done.stdout == "" and done.stderr.contains(message)
      expect read_file_bytes("valley.svg") is none and read_file_bytes("valley.wav") is none
      expect not done.stderr.contains("echoes:")
    }
  })
}

test "the help explains rests, half beats and the tempo" with scenarios {
  with_tool(() => {
    help = run_command("--help").stdout
    expect ["r is a rest", "half beats", "--tempo N", "cliffs"].all(words => help.contains(words))
  })
}

test "the help explains titles" with scenarios {
  with_tool(() => {
    help = run_command("--help").stdout
    expect ["--title", "1 to 40", "Ä, Ö and Ü", ". , ' -"].all(words => help.contains(words))
  })
}

test "a title is lettered, and changes neither the summary nor the sound" with scenarios {
  (arguments, typed) = each(
    ("{tunes.slow_call} --tempo 72", "Ranz des vaches"),
    ("--seed 1", "Über d'Höchi, spät"),
    ("g4 r:6 c5 e5:2 --ridges 3", "  ABCDEFGHIJKLMNOPQRSTUVWXYZ0123456789.,'- "),
    ("g4 r:6 c5 e5:2 --ridges 3", "äöüÄÖÜäöüÄÖÜäöüÄÖÜäöüÄÖÜ"),
    ("c4", "-Alp-"),
  )
  with_tool(() => {
    plain = run_command("{arguments} -o plain.svg --wav plain.wav")
    titled = run_command("{arguments} --title \"{typed}\" -o valley.svg --wav valley.wav")
    expect titled.exit_code == 0 and titled == plain
    expect read_file_bytes("valley.wav") == read_file_bytes("plain.wav")
    expect read_file("valley.svg") is some(saved) and saved.contains("<g id=\"title\">\n<polyline")
  })
}

test "a seed stands for the notes that it picks" with scenarios {
  with_tool(() => {
    expect run_command("--seed 7") == run_command(compose.from_seed(7).text())
    expect run_command("").exit_code == 0
    expect run_command("--seed 7 c4").exit_code == 2
  })
}

test "there are three ridges or four" with scenarios {
  with_tool(() => {
    expect run_command("c4:4").stderr.contains("echoes: 1, 2, 3 beats late\n")
    expect run_command("c4:4 --ridges 3").stderr.contains("echoes: 1, 2 beats late\n")
    expect run_command("c4:4 --ridges {each(2, 5)}").exit_code == 2
  })
}

test "the picture is printed or saved" with scenarios {
  with_tool(() => {
    printed = run_command("c4 e4").stdout
    expect printed.starts_with("<svg ") and printed.ends_with("</svg>\n")
    expect run_command("c4 e4 -o valley.svg").stdout == ""
    expect read_file("valley.svg") == printed
    expect run_command("c4 e4 -o missing/valley.svg").exit_code == 1
  })
}

test "the sound is saved beside the picture, and never over it" with scenarios {
  with_tool(() => {
    expect run_command("c4 -o valley.svg --wav valley.wav").exit_code == 0
    expect read_file_bytes("valley.wav") is some(sound) and sound.starts_with("RIFF")
    expect run_command("c4 -o both --wav ./both").exit_code == 1
    expect read_file("both") == read_file("valley.svg")
  })
}

test "when the sound can't be saved, the whole summary comes before the error" with scenarios {
  with_tool(() => {
    expect run_command("--seed 1 --tempo 64 -o valley.svg --wav missing/valley.wav")
      == CommandResult {
        exit_code: 1,
        stderr: "tune: g4:2 c5:3 bb4:3 e4:2 g3:3 e4:3 c4:6\nechoes: 8, 17, 25 beats late\n"
          + "pennants: 20 strings\ncliffs: 1275, 2709, 3984 m away\n"
          + "valley: \"missing/valley.wav\": no such file or folder\n",
      }

    expect run_command("g4 c5 e5 -o valley.svg --wav valley.svg") == CommandResult {
      exit_code: 1,
      stderr: "tune: g4 c5 e5\nechoes: 1, 2, 3 beats late\npennants: 8 strings\n"
        + "valley: --wav names the picture's file, so the sound wasn't saved\n",
    }
  })
}

test "there's no summary and no sound when the picture can't be saved" with scenarios {
  notes = each("c4", "g4 c5 e5")
  with_tool(() => {
    expect run_command("{notes} -o missing/valley.svg --wav valley.wav") == CommandResult {
      exit_code: 1,
      stderr: "valley: \"missing/valley.svg\": no such file or folder\n",
    }

    expect read_file_bytes("valley.wav") is none
  })
}

test "crowded valleys are drawn, and a tune of more than 48 beats is refused" with scenarios {
  with_tool(() => {
    for (arguments, exit_code, message) in [
      (tunes.arpeggios, 0, "pennants: 107 strings"),
      (tunes.widest_leaps, 0, "pennants: 107 strings"),
      (tunes.long_call, 0, "pennants: 52 strings"),
      ("g4 c5 e5", 0, "pennants: 8 strings"),
      ("c3 g3:8 e5 g3", 0, "pennants: 18 strings"),
      ("c5 c5 d5 f5 --ridges 3", 0, "pennants: 0 strings"),
      ("c4:2", 0, "pennants: 3 strings"),
      (tunes.widest_leaps + "c3", 2, "48"),
    ] {
      done = run_command("{arguments} -o valley.svg")
      expect done.exit_code == exit_code and done.stdout == "" and done.stderr.contains(message)
    }
  })
}

test "valleys whose strings have to make way keep their delays and their strings" with scenarios {
  with_tool(() => {
    for (arguments, notes, delays, strings) in [
      ("e5 c4 bb4:2 bb5:2 b5 --ridges 3", "e5 c4 bb4:2 bb5:2 b5", "2, 6", 2),
      ("--seed 1972", "e4:3 g4:3 c4:2 c5:2 e5:2 f5 c5:3 c5:6", "8, 16, 24", 28),
      ("c4:2 c4 r:8 c4:4 c6:6", "c4:2 c4 r:8 c4:4 c6:6", "8, 16, 24", 7),
      ("c6:8 r c4 c4:4 c6:4", "c6:8 r c4 c4:4 c6:4", "7, 14, 21", 20),
      ("g5 r:3 c6", "g5 r:3 c6", "2, 4, 6", 2),
      ("c6:6 c3:4 r:12 c6:7 r:2 c6:8", "c6:6 c3:4 r:12 c6:7 r:2 c6:8", "15, 30, 45", 10),
    ] {
      expect run_command("{arguments} -o valley.svg") == CommandResult {
        exit_code: 0,
        stderr: "tune: {notes}\nechoes: {delays} beats late\npennants: {strings} strings\n",
      }
    }
  })
}

test "a slow call and a quick one get their delays, strings and cliffs" with scenarios {
  with_tool(() => {
    expect run_command("{tunes.slow_call} --tempo 72 -o valley.svg --wav valley.wav")
      == CommandResult {
        exit_code: 0,
        stderr: "tune: {tunes.slow_call}\nechoes: 8.5, 17, 25.5 beats late\npennants: 43 strings\n"
          + "cliffs: 1204, 2408, 3613 m away\n",
      }

    expect run_command("{tunes.quick_call} --tempo 240 -o valley.svg --wav valley.wav")
      == CommandResult {
        exit_code: 0,
        stderr: "tune: {tunes.quick_call}\nechoes: 12.5, 25, 37.5 beats late\npennants: 98 strings\n"
          + "cliffs: 531, 1063, 1594 m away\n",
      }
  })
}

test "the shortest tune, the longest rest, a tie and odd typing each get their summary"
    with scenarios {
  with_tool(() => {
    for (arguments, summary) in [
      (
        "c4:0.5 --ridges 3 --tempo 240",
        "tune: c4:0.5\nechoes: 0.5, 1 beats late\npennants: 0 strings\ncliffs: 21, 43 m away\n",
      ),
      (
        "c6 r:46 c3 --tempo 40 --wav valley.wav",
        "tune: c6 r:46 c3\nechoes: 19, 47, 66 beats late\npennants: 2 strings\n"
          + "cliffs: 4845, 11985, 16830 m away\n",
      ),
      (
        "c5 d5 e5 f5 g5 a5",
        "tune: c5 d5 e5 f5 g5 a5\nechoes: 2, 6, 8 beats late\npennants: 5 strings\n",
      ),
      (
        "G4 BB4:02 C5:10.5 --title -Ho\u{308}chi-",
        "tune: g4 bb4:2 c5:10.5\nechoes: 5, 12.5, 17.5 beats late\npennants: 8 strings\n",
      ),
    ] {
      expect run_command("{arguments} -o valley.svg")
        == CommandResult { exit_code: 0, stderr: summary }
    }
  })
}

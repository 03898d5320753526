// The command: it reads a tune from its arguments, and writes the picture of its valley.
import cli
import io
import system
import ./audio
import ./compose
import ./echoes
import ./picture
import ./svg
import ./tempo { Tempo, cliff_meters, usual_tempo }
import ./title { Title }
import ./tune { Tune }
import ./valley { Valley }

// Draws the valley whose echoes would harmonize best with an alphorn tune.
data Options {
  // the tune, as in: g4:1.5 c5:0.5 e5:2 r d5 c5:4
  // A note lasts one beat, or 0.5 to 48 in half beats. r is a rest, as in r:2.
  // A tune has up to 48 notes and rests, and 48 beats, or 32 with any half length
  notes: List<Text>,
  seed: Int?,  // let this number pick the tune. With no notes and no seed, any tune is picked
  ridges: echoes.RidgeCount = 4,  // how many ridges to draw
  tempo: Tempo?,  // beats a minute, instead of 200. The summary then places the cliffs
  // letter this name in capitals at the top left. It has 1 to 40 characters:
  // A to Z, Ä, Ö and Ü in either case, digits, spaces and the marks . , ' -
  title: cli.AnyText?,
  out: cli.File?,  // save the SVG here, instead of printing it
  wav: cli.File?,  // also save the sound of the horn and its echoes
} where notes.is_empty() or seed is none, "give notes or --seed, but not both"

Options is cli.Cli { notes as "NOTE", out as "-o --out FILE", wav as "--wav FILE" }

// Whatever is drawn, played or reported is the best valley for the tune and the ridges asked for.
claim before picture.draw(found, _) { is_as_asked(found) }
claim before audio.wav(found, _) { is_as_asked(found) }
claim before print_summary(found, _) { is_as_asked(found) }

// The sound and the summary get the tempo that was asked for.
claim before audio.wav(_, played) {
  any cli.read<Options>(_, _, _, _, _) returned options { played == (options.tempo else 200) }
}

claim before print_summary(_, given) {
  any cli.read<Options>(_, _, _, _, _) returned options { given == options.tempo }
}

// The picture gets the title that was typed, and nothing is saved unless that was accepted.
claim before picture.draw(_, name) {
  any cli.read<Options>(_, _, _, _, _) returned options {
    any read_title(typed) returned accepted { typed == options.title and accepted == name }
  }
}

claim before io.save_or_print(_, _) { read_title returned _ }

spec fn is_as_asked(found: Valley) -> Bool {
  any cli.read<Options>(_, _, _, _, _) returned options {
    any choose_tune(notes, seed) returned tune {
      notes == options.notes
        and seed == options.seed
        and found.tune == tune
        and echoes.are_best(tune, options.ridges, found.delays)
    }
  }
}

// It's given no other option, so that a title can't change the echoes or the sound.
fn choose_tune(notes: [Text], seed: Int?) -> Tune {
  if not notes.is_empty() { return tune.parse(notes.join(" ")) }
  compose.from_seed(seed else Random.below(1 << 32))
}

fn read_title(typed: cli.AnyText?) -> Title? { title.parse((try typed).text()) }

type SameFile {}

SameFile is Shown {
  fn text(self) -> LogLine { "--wav names the picture's file, so the sound wasn't saved" }
}

// A picture that has no path is printed, and the shell may have sent that to the sound's file.
fn is_one_file(picture_path: Path?, sound_path: Path?) -> Bool {
  sound_path is some(path) and io.is_same_file(picture_path else "/dev/stdout", path)
}

fn print_summary(found: Valley, given_tempo: Tempo?) {
  io.print_error("tune: {found.tune.text()}")
  io.print_error(
    "echoes: {found.delays[1..].map(delay => tune.in_beats(delay)).join(", ")} beats late"
  )
  io.print_error("pennants: {found.meetings().size.with_noun("string", "strings")}")
  if given_tempo is some(tempo) {
    cliffs = found.delays[1..].map(delay => "{cliff_meters(delay, tempo)}")
    io.print_error("cliffs: {cliffs.join(", ")} m away")
  }
}

// The summary follows the picture at once, so that nothing about the sound can lose it.
fn deliver(found: Valley, name: Title?, tempo: Tempo?, picture_path: Path?, sound_path: Path?) {
  // Saving replaces an old file and makes a new one, so two names can match just before or just
  // after.
  was_one_file = is_one_file(picture_path, sound_path)
  io.save_or_print(picture_path, add => add(svg.encode(picture.draw(found, name))))
  print_summary(found, tempo)
  if was_one_file or is_one_file(picture_path, sound_path) { fail SameFile {} }

  if sound_path is some(path) {
    io.save_or_print(path, add => add(audio.wav(found, tempo else usual_tempo)))
  }
}

fn report_error(exit_code: u8, message: Str) -> u8 {
  io.report(exit_code, "valley: {system.unquoted_line(message)}")
}

fn main() -> u8 {
  // Whoever gets a picture is told its tune, once, and no one else is.
  claim print_summary.calls.size == Int(io.save_or_print returned _)

  options = cli.read<Options>("valley") catch e { return cli.report(e) }
  tune = choose_tune(options.notes, options.seed) catch e { return report_error(2, e.message()) }
  name = read_title(options.title) catch e { return report_error(2, e.message()) }

  found = Valley.best_for(tune, options.ridges)
  deliver(found, name, options.tempo, options.out?.path(), options.wav?.path()) catch e {
    return report_error(1, "{e}")
  }

  0
}

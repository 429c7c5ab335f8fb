// The command: its options, its files and its messages.
import cli
import io
import scan
import system
import ./exposure
import ./meter { Percent }
import ./photo
import ./scene { Aperture, Scene }
import ./sensor { Overflow, Sensor, Side }
import ./shutter { Seconds }
import ./space { Length }

// Photographs sparks with the shutter left open.
data Options {
  out: cli.File?,  // save here, and don't print
  command: Command,
}

type Command =
  | shoot(scene: cli.File, Dials)  // make a scene's photograph, as a PPM

// Each of these overrides the scene's own setting.
data Dials {
  open: Seconds?,       // when the shutter opens
  shutter: Seconds?,    // how long it stays open
  focus: Length?,       // the distance that's sharp
  aperture: Aperture?,  // the lens's diameter
  width: Side?,         // the picture's width
  height: Side?,        // the picture's height
  seed: Int?,           // which sparks and eddies
  burn: Percent?,       // the share of pixels that may burn out
}

Options is cli.Cli { out as "-o --out FILE", command as "COMMAND" }

Dials is cli.Cli {
  open as "--open SECONDS"
  shutter as "--shutter SECONDS"
  focus as "--focus METERS"
  aperture as "--aperture METERS"
  width as "--width PIXELS"
  height as "--height PIXELS"
  burn as "--burn PERCENT"
}

// Input that can't be used, with the message for the user.
data Refusal { message: Text }

fn main() -> u8 {
  options = cli.read<Options>("sparks") catch e { return cli.report(e) }
  run(options.command, options.out?.path()) catch e {
    return match e {
      Refusal(refusal) => io.report(1, "sparks: {system.unquoted_line(refusal.message)}")
      Overflow(_) => io.report(1, "sparks: a pixel has more light than the sensor can count")
      io.Error(error) => io.report(2, "sparks: {error}")
    }
  }

  0
}

fn run(command: Command, out: Path?) {
  match command {
    :shoot(file, dials) => {
      setup = dials.applied_to(read_scene(file, out))
      write_photo(exposure.expose(setup.world(), setup.shutter()), setup.camera.burn, out)
    }
  }
}

fn Dials.applied_to(self, take setup: Scene) -> Scene {
  camera = setup.camera
  Scene {
    ..setup,
    seed: @seed else setup.seed,
    camera: scene.Camera {
      ..camera,
      open: @open else camera.open,
      shutter: @shutter else camera.shutter,
      focus: @focus else camera.focus,
      aperture: @aperture else camera.aperture,
      width: @width else camera.width,
      height: @height else camera.height,
      burn: @burn else camera.burn,
    },
  }
}

fn read_input(file: cli.File, out: Path?) -> List<u8> {
  if out is some(target) and io.is_same_file(file.path(), target) {
    fail Refusal { message: "{file.text()} is an input, so it can't be the output too" }
  }

  io.read(file.path())
}

fn read_scene(file: cli.File, out: Path?) -> Scene {
  contents = read_input(file, out)
  scene.read(contents) catch e {
    line = if e.offset is some(at) {
      ":{scan.position(contents.utf8_lossy(), at).line}"
    } else {
      ""
    }

    fail Refusal { message: "{file.text()}{line}: {e}" }
  }
}

fn write_photo(raw: Sensor, burn: Percent, out: Path?) {
  picture = photo.develop(raw, burn)
  io.save_or_print(out, add => add(picture.ppm()))
  burned = "{picture.burned_pixels()} of {picture.pixels.size} pixels burned out"
  io.print_error("white is {picture.white} counts, and {burned}")
}

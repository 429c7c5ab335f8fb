// The command: its options, its files and its messages.
import bytes
import cli
import io
import scan
import system
import unix { FileInfo }
import ./exposure
import ./meter { Percent, Stops }
import ./photo
import ./raw_file { RawFile }
import ./scene { Aperture, Scene }
import ./sensor { Cell, Overflow, Sensor, Side, count_in }
import ./shutter { Seconds }
import ./space { Length }

// Photographs sparks with the shutter left open.
data Options {
  out: cli.File?,  // save here, and don't print
  command: Command,
}

type Command =
  | shoot(scene: cli.File, Dials, Metering)  // make a scene's photograph, as a PPM
  | expose(scene: cli.File, Dials)           // make a scene's raw counts
  | add(raws: Raws)                          // add up raw counts
  | develop(raw: cli.File, Metering)         // make a photograph from raw counts

type Raws = List<cli.File> where it.size > 0

data Metering {
  burn: Percent?,    // the share of pixels that may burn out
  stops: Stops = 0,  // from -8, darker, to 8, brighter as far as --burn allows
}

// Each of these overrides the scene's own setting.
data Dials {
  open: Seconds?,       // when the shutter opens
  shutter: Seconds?,    // how long it stays open
  focus: Length?,       // the distance that's sharp
  aperture: Aperture?,  // the lens's diameter
  width: Side?,         // the picture's width
  height: Side?,        // the picture's height
  seed: Int?,           // which sparks and eddies
}

Options is cli.Cli { out as "-o --out FILE", command as "COMMAND" }
Metering is cli.Cli { burn as "--burn PERCENT", stops as "--stops N" }

Dials is cli.Cli {
  open as "--open SECONDS"
  shutter as "--shutter SECONDS"
  focus as "--focus METERS"
  aperture as "--aperture METERS"
  width as "--width PIXELS"
  height as "--height PIXELS"
}

// Input that can't be used, with the message for the user.
data Refusal { message: Text }

fn main() -> u8 {
  options = cli.read<Options>("sparks") catch e { return cli.report(e) }
  run(options.command, options.out?.path()) catch e {
    return match e {
      Refusal(refusal) => io.report(1, "sparks: {system.unquoted_line(refusal.message)}")
      Overflow(_) => io.report(1, "sparks: a pixel has more light than the sensor can count")
      io.Error(error) => io.report(2, "sparks: {error}")
    }
  }

  0
}

fn run(command: Command, out: Path?) {
  // A photograph is written only if it keeps to the share that the user allowed.
  claim before photo.Photo.ppm(picture) {
    match command {
      :shoot(_, _, metering) =>
        last read_scene returned setup and picture.keeps_to(metering.burn else setup.camera.burn)
      :develop(_, metering) =>
        last read_raw returned saved and picture.keeps_to(metering.burn else saved.burn)
      :expose(_, _) | :add(_) => false
    }
  }

  // Both commands develop their counts in the same way, with the user's share and stops.
  claim before photo.develop(counts, burn, stops) {
    match command {
      :shoot(_, _, metering) => stops == metering.stops
        and last read_scene returned setup
        and burn == (metering.burn else setup.camera.burn)
        and last exposure.expose returned counted
        and identical(counts, counted)
      :develop(_, metering) => stops == metering.stops
        and last read_raw returned saved
        and burn == (metering.burn else saved.burn)
        and identical(counts, saved.sensor)
      :expose(_, _) | :add(_) => false
    }
  }

  claim before photo.Photo.ppm(picture) { last photo.develop returned made and picture == made }

  // What's exposed is the scene with the options, for just the time that the user asked for.
  claim before exposure.expose(world, times) {
    command is :shoot(_, dials, _) | :expose(_, dials)
      and last read_scene returned setup
      and identical(world, dials.applied_to(setup).world())
      and times.opens == (dials.open else setup.camera.open).units
      and times.closes - times.opens == (dials.shutter else setup.camera.shutter).units
  }

  // No exposure is begun until its output has been checked.
  claim before exposure.expose(_, _) { check_output(out) returned _ }

  // A raw file has the exposure's counts and its scene's share, or else it's the sum.
  claim before write_raw(written, _) {
    match command {
      :expose(_, _) => last read_scene returned setup
        and written.burn == setup.camera.burn
        and last exposure.expose returned counted
        and identical(written.sensor, counted)
      :add(_) => last add_raws returned sum and identical(written, sum)
      :shoot(_, _, _) | :develop(_, _) => false
    }
  }

  match command {
    :shoot(file, dials, metering) => {
      setup = dials.applied_to(read_scene(file, out))
      check_output(out)
      raw = exposure.expose(setup.world(), setup.shutter())
      write_photo(raw, metering.burn else setup.camera.burn, metering.stops, out)
    }
    :expose(file, dials) => {
      setup = dials.applied_to(read_scene(file, out))
      check_output(out)
      raw = exposure.expose(setup.world(), setup.shutter())
      write_raw(RawFile { sensor: raw, burn: setup.camera.burn }, out)
    }
    :add(files) => write_raw(add_raws(files, out), out)
    :develop(file, metering) => {
      raw = read_raw(file, out)
      write_photo(raw.sensor, metering.burn else raw.burn, metering.stops, out)
    }
  }
}

fn Dials.applied_to(self, take setup: Scene) -> Scene {
  // Only --seed can change the sparks.
  claim identical(result, Scene {
    ..old setup,
    seed: @seed else old setup.seed,
    camera: result.camera,
  })

  camera = setup.camera
  Scene {
    ..setup,
    seed: @seed else setup.seed,
    camera: scene.Camera {
      ..camera,
      open: @open else camera.open,
      shutter: @shutter else camera.shutter,
      focus: @focus else camera.focus,
      aperture: @aperture else camera.aperture,
      width: @width else camera.width,
      height: @height else camera.height,
    },
  }
}

fn read_input(file: cli.File, out: Path?) -> List<u8> {
  if out is some(target) and io.is_same_file(file.path(), target) {
    fail Refusal { message: "{file.text()} is an input, so it can't be the output too" }
  }

  io.read(file.path())
}

fn read_scene(file: cli.File, out: Path?) -> Scene {
  contents = read_input(file, out)
  scene.read(contents) catch e {
    line = if e.offset is some(at) {
      ":{scan.position(contents.utf8_lossy(), at).line}"
    } else {
      ""
    }

    fail Refusal { message: "{file.text()}{line}: {e}" }
  }
}

fn read_raw(file: cli.File, out: Path?) -> RawFile {
  bytes.try_decode<RawFile>(read_input(file, out))
    else fail Refusal { message: "{file.text()} isn't a whole file of raw counts" }
}

fn add_raws(files: Raws, out: Path?) -> RawFile {
  claim if succeeds { read_raw.calls.size == files.size }
  claim if succeeds {
    every cell: Cell {
      count_in(result.sensor.pixels, cell)
        == read_raw.calls.sum(call => if call.result is some(raw) {
          count_in(raw.sensor.pixels, cell)
        } else {
          0
        })
    }
  }

  claim if succeeds {
    every call in read_raw.calls { call.result is some(raw) and result.burn <= raw.burn }
  }

  first = read_raw(files[0], out)
  var least_burn = first.burn, sum = take first.sensor
  for file in files[1..] {
    RawFile { sensor: raw, burn } = read_raw(file, out)
    if raw.width != sum.width or raw.height != sum.height {
      sizes = "{raw.width} by {raw.height}, but {files[0].text()} is {sum.width} by {sum.height}"
      fail Refusal { message: "{file.text()} is {sizes}" }
    }

    sum.add(raw)
    least_burn = min(least_burn, burn)
  }

  RawFile { sensor: sum, burn: least_burn }
}

// Fails as saving would, if the output is a folder or its folder is missing.
fn check_output(out: Path?) {
  if out is some(target) and cannot_be_a_file(target) { fail_as_saving_would(target) }
}

fn cannot_be_a_file(target: Path) -> Bool {
  if io.stat(target) is some(found) { return found.kind is :folder }
  lacks_folder(target) or is_spelled_as_a_folder(target)
}

// The limits list only the output, so its folder can be opened for its sake, but not looked up.
fn lacks_folder(target: Path) -> Bool {
  FileInfo.open_parent(target, :read) is :failed(:missing | :not_folder | :invalid)
}

// No file can be saved as "new/". `lacks_folder` misses that, since it takes the name for "new",
// whose folder is there.
fn is_spelled_as_a_folder(target: Path) -> Bool { target.display().ends_with("/") }

// The save's message depends on how the path is spelled and on its links, so the way to get the
// same one is to begin a save. It refuses such a path before it makes a file or asks for any bytes.
// If it does ask, as it might if a folder has just been made, failing leaves nothing saved.
fn fail_as_saving_would(target: Path) {
  io.save_or_print(target, _ => fail io.error(target, :missing))
}

fn write_raw(raw: RawFile, out: Path?) { io.save_or_print(out, add => add(bytes.encode(raw))) }

fn write_photo(raw: Sensor, burn: Percent, stops: Stops, out: Path?) {
  // The user is told just when the dial was held back, and of the setting that it was held at.
  claim if succeeds {
    last photo.develop returned made and match made.held_at {
      some(highest) => last io.print_error(line) returned _ and line == held_back_line(highest)
      none => io.print_error.calls.size == 1
    }
  }

  picture = photo.develop(raw, burn, stops)
  io.save_or_print(out, add => add(picture.ppm()))
  burned = "{picture.burned_pixels()} of {picture.pixels.size} pixels burned out"
  io.print_error("white is {picture.white} counts, and {burned}")
  if picture.held_at is some(highest) { io.print_error(held_back_line(highest)) }
}

fn held_back_line(stops: Stops) -> Text {
  "burn held --stops back to {stops}; raise --burn to go further"
}

// Helpers for the tests in command/, which run the real main on a simulated machine.
// - Every test runs inside `with_tool`, where scene.json is a small scene that's quick to shoot.
// - To try a scene of your own, save it by `write_case`.
// - To check what's said of a photograph, use `shoot_case` or `photograph_of`.
// - To compare files, use `output_of`, and to check a refusal, `refused`.
import server/scenarios { CommandResult, read_file_bytes, run_command, write_file }

pub const small_scene = """
  \{
    "camera": \{"at": [0, 0, -1], "look_at": [0, 0, 0], "width": 20, "height": 10, "shutter": 0.2},
    "sources": [\{"at": [0, 0, 0], "rate": 50, "life": 0.2}]
  }
  """

pub fn with_tool(steps: fn()) {
  scenarios.run(main, autostart: false, files: [("scene.json", small_scene)], steps)
}

// Runs a command that has to succeed, and returns the file that it saves.
pub fn output_of(command: Str, name: Str = "out") -> List<u8> {
  expect run_command("{command} -o {name}").exit_code == 0
  read_file_bytes(name) else panic("it was saved")
}

pub fn refused(message: Str) -> CommandResult {
  CommandResult { exit_code: 1, stderr: "sparks: {message}\n" }
}

pub const along_z = `"at": [0, 1, -4], "look_at": [0, 1, 0]`
pub const level_ground = `{"shape": "ground"}`

// Returns a source of still sparks, which each last a millisecond.
pub fn pinpoint(settings: Str) -> Text {
  `{"speed": 0, "rate": 1000, "life": 0.001, "split": 0, ` + "{settings}}"
}

// Saves case.json, a scene of 100 by 100 pixels whose shutter is open for a second. Each part is
// given without the braces or the brackets around it.
pub fn write_case(
  camera: Str = along_z,
  sources: Str = "",
  solids: Str = "",
  sky: Str = "",
  wind: Str = "",
) {
  dials = `"width": 100, "height": 100, "shutter": 1`
  lists = "\"sources\": [{sources}], \"solids\": [{solids}]"
  weather = "\"sky\": \{{sky}}, \"wind\": \{{wind}}"
  write_file("case.json", "\{\"camera\": \{{camera}, {dials}}, {lists}, {weather}}")
}

// What `shoot` or `develop` says on standard error.
pub data Report { white: Int, burned: Int, second_line: Text = "" }

// `levels` is the PPM without its header.
pub data Photograph { report: Report, levels: List<u8> }

// Runs a `shoot` or a `develop` that has to succeed, and checks the form of its file and its
// report.
pub fn photograph_of(command: Str, width: Int = 100, height: Int = 100) -> Photograph {
  outcome = run_command("{command} -o case.ppm")
  expect outcome.exit_code == 0 and outcome.stdout == ""

  (first_line, rest) = outcome.stderr.cut('\n')
  [white, burned, _] =
    first_line.words().filter_map(word => word.to_int()) else panic("it gives three numbers")
  expect first_line == "white is {white} counts, and {burned} of {width * height} pixels burned out"

  file = read_file_bytes("case.ppm") else panic("it was saved")
  header = "P6\n{width} {height}\n255\n"
  expect file.starts_with(header) and file.size == header.size + 3 * width * height
  Photograph {
    report: Report { white, burned, second_line: rest else panic("the first line ends") },
    levels: file[header.size..],
  }
}

pub fn shoot_case(options: Str = "") -> Report { photograph_of("shoot case.json {options}").report }

pub fn Report.is_black(self) -> Bool { @white == 1 }

// With this camera one pixel of a case may burn, and any sparks burn it.
pub fn spotting(camera: Str) -> Text { camera + `, "burn": 0.01` }

pub fn Report.shows_sparks(self) -> Bool { @burned == 1 }

// What --stops does to white, and what's said when `burn` holds it back.
import bytes
import server/scenarios { run_command, write_file }
import ../main {
  Report, level_ground, output_of, photograph_of, pinpoint, shoot_case, with_tool, write_case,
}
import ../meter { Percent, Stops }
import ../raw_file { RawFile }
import ../sensor { Sensor }
import ../shutter

const even_sky = `"horizon": [0.1, 0.2, 0.4], "zenith": [0.1, 0.2, 0.4]`

test "stops brighten and darken a sky, and 0 leaves it as it is" with scenarios {
  with_tool(() => {
    write_case(solids: level_ground, sky: even_sky)
    usual = photograph_of("shoot case.json")
    expect usual.report == Report { white: 3_561_146_098, burned: 0 }
    expect photograph_of("shoot case.json --stops 0") == usual

    bright = photograph_of("shoot case.json --stops 2")
    expect bright.report == Report { white: 890_286_525, burned: 0 }

    _ = output_of("expose case.json", "raw")
    dim = photograph_of("develop raw --stops -1.5")
    expect dim.report == Report { white: 10_072_442_219, burned: 0 }
    for channel in 0..3 {
      expect dim.levels[channel] < usual.levels[channel] < bright.levels[channel]
    }
  })
}

test "half a stop gives an even sky known levels" with scenarios {
  with_tool(() => {
    write_case(sky: even_sky)
    outcome = run_command("shoot case.json --width 2 --height 1 --stops 0.5")
    expect outcome.exit_code == 0 and outcome.stdout == "P6\n2 1\n255\n<Tq<Tq"
    expect outcome.stderr.ends_with("and 0 of 2 pixels burned out\n")
  })
}

test "an ember is brightened by a third of a stop" with scenarios {
  ember = pinpoint(`"at": [0, 1, 0]`)
  with_tool(() => {
    write_case(sources: ember)
    expect shoot_case("--stops 0.33") == Report { white: 8_212_206_579, burned: 4 }
  })
}

fn held_back_to(stops: Str) -> Text {
  "burn held --stops back to {stops}; raise --burn to go further\n"
}

test "a fountain that burns its whole share can be darkened, but not brightened" with scenarios {
  fountain = `{"at": [0, 0.2, 0], "speed": 6, "fall_speed": 6}`
  with_tool(() => {
    write_case(sources: fountain, solids: level_ground)
    expect shoot_case("--stops -1") == Report { white: 27_005_323_680, burned: 19 }
    expect shoot_case("--stops 1")
      == Report { white: 13_502_661_840, burned: 50, second_line: held_back_to("0.00") }
  })
}

test "I'm told that an even sky can't be brightened by 8 stops" with scenarios {
  with_tool(() => {
    write_case(sky: even_sky)
    expect shoot_case("--stops 8").second_line == held_back_to("4.90")
  })
}

test "whenever burn holds the dial back, I'm told how far it can go" (
  lights: [u16; 6],
  stops: Stops,
) with scenarios {
  burn: Percent = each(0, 20, 100)
  rates = lights.map(red => sensor.Counts { red })
  counts = Sensor.steady(6, 1, rates, shutter.Shutter(0, 1))
  with_tool(() => {
    write_file("raw", bytes.encode(RawFile { sensor: counts, burn }))
    chosen = photograph_of("develop raw --stops 0 --burn {burn}", 6, 1).report.white
    report = photograph_of("develop raw --stops {stops} --burn {burn}", 6, 1).report
    var most: Stops = 8
    while most > 0 and asked_for(chosen, most) < report.white { most -= 0.01 }
    expect report.second_line == if most < stops { held_back_to("{most}") } else { "" }
  })
}

fn asked_for(chosen: Int, stops: Stops) -> Int {
  (F64(chosen) / F64(2).pow(F64(stops.units) / 100.0)).ceil().to_int() else panic("it's small")
}

// The share of pixels that may burn out, as it's kept through raw files and at any stops.
import server/scenarios { write_file }
import ../main { output_of, small_scene, with_tool }
import ../meter { Percent }

// Counts the burned pixels in a PPM file of the small scene's size.
fn burned_in(picture: [u8]) -> Int {
  picture[13..].chunks(3).list().count(pixel => pixel.has(255))
}

fn scene_that_allows(burn: Percent) -> Text {
  small_scene.replace(`"width"`, "\"burn\": {burn}, \"width\"")
}

test "a scene that lets nothing burn has nothing burned when it's developed later" with scenarios {
  with_tool(() => {
    write_file("strict.json", scene_that_allows(0))
    _ = output_of("expose strict.json", "raw")
    expect burned_in(output_of("develop raw")) == 0
  })
}

test "parts of an exposure develop as the strictest of their scenes is shot" with scenarios {
  shares: List<Percent> = [0, 0.5, 100]
  (early, late) = (shares[each(0..3)], shares[each(0..3)])
  with_tool(() => {
    write_file("early.json", scene_that_allows(early))
    write_file("late.json", scene_that_allows(late))
    _ = output_of("expose early.json --shutter 0.1", "a")
    _ = output_of("expose late.json --open 0.1 --shutter 0.1", "b")
    _ = output_of("add a b", "sum")
    picture = output_of("develop sum")
    expect burned_in(picture) * 100_000 <= 200 * min(early, late).units
    expect picture == output_of("shoot scene.json --burn {min(early, late)}")
    expect output_of("develop sum --burn 1") == output_of("shoot scene.json --burn 1")
  })
}

test "raw counts develop as they're shot, at any stops and within their share" with scenarios {
  stops = each("-8", "-0.01", "1.25", "8")
  with_tool(() => {
    write_file("loose.json", scene_that_allows(2))
    _ = output_of("expose loose.json", "raw")
    for (option, allowed) in [("", 4), ("--burn 0", 0), ("--burn 5", 10)] {
      picture = output_of("develop raw --stops {stops} {option}")
      expect picture == output_of("shoot loose.json --stops {stops} {option}")
      expect burned_in(picture) <= allowed
    }
  })
}

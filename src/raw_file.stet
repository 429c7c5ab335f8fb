// What `expose` and `add` save for `develop`.
import bytes { Bytes }
import ./meter { Percent }
import ./sensor { Sensor }

// `burn` is the share of pixels that the scene allowed to burn out.
pub data RawFile { sensor: Sensor, burn: Percent }

// The first version was just a sensor, and was developed at 0.5%.
pub RawFile is Bytes {
  is_saved = true
  version = 2
  fn upgrade(take old: Sensor) -> RawFile { RawFile { sensor: old, burn: 0.5 } }
}

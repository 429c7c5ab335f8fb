// The kinds of number that several parts of a scene share. Positions and sizes are in space.stet,
// times in shutter.stet, and the sensor's counts in sensor.stet.

pub type Thousandths = Decimal(3)

pub type Share = F64 where 0.0 <= it <= 1.0, "must be 0 to 1"
pub type Brightness = F64 where 0.0 <= it <= 1000.0, "must be 0 to 1000"

// These are in meters a second.
pub type Speed = F64 where 0.0 <= it <= 1000.0, "must be 0 to 1000"
pub type SignedSpeed = F64 where -1000.0 <= it <= 1000.0, "must be -1000 to 1000"

// What a maximum or a minimum thermometer held when it was read.
import ./clock { Minute }
import ./measures { Celsius }

// The thermometer was reset at `from`, and read at `to`.
pub data HeldReading { from: Minute, to: Minute, value: Celsius } where from < to

// Whether the periods are in order of time, and at most touch.
pub spec fn are_in_order(readings: [HeldReading]) -> Bool {
  every j in 0..readings.size {
    every i in 0..j { readings[i].to <= readings[j].from }
  }
}

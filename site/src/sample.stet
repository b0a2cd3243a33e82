// The inquiry that a first visit opens with.
import time
import ./rules/inquiry { Inquiry }

const log: Str = embed "sample.txt"

pub fn inquiry() -> Inquiry {
  Inquiry { log, missing: ["P-103", "P-105", "P-106", "P-107", "P-120"] }
}

// The truck has just reached Bristol, and tracking says that every parcel on it has too.
pub const opening_time = time.parse("2027-01-08T13:05:00Z")

// A run's readings of cumulative volume against time, and the checks that they have to pass.
import json { Json }

// Seconds since the run began, and liters filtered so far.
pub data Reading { seconds: F64, liters: F64 }

pub Reading is Json {
  seconds as "time_s"
  liters as "volume_l"
}

// Readings that have passed the checks. Only `accept` makes them.
pub type Readings { pub readonly items: List<Reading> }
  claim are_acceptable(@items)

pub spec fn are_acceptable(items: [Reading]) -> Bool {
  strictly_increase(items)
    and every reading in items { is_in_range(reading.seconds) and is_in_range(reading.liters) }
}

pub spec fn strictly_increase(items: [Reading]) -> Bool {
  every i in 1..items.size {
    items[i - 1].seconds < items[i].seconds and items[i - 1].liters < items[i].liters
  }
}

pub table Fault         | description: Str {
  out_of_range          | "has a time or a volume that is negative or out of range"
  time_not_increasing   | "has a time that doesn't increase"
  volume_not_increasing | "has a volume that doesn't increase"
}

// `number` counts from 1.
pub data BadReading { number: Int, fault: Fault }

// The reading that's named has the fault that's named.
pub spec fn is_fault_in(bad: BadReading, items: [Reading]) -> Bool {
  at = bad.number - 1
  0 <= at < items.size and match bad.fault {
    :out_of_range => not (is_in_range(items[at].seconds) and is_in_range(items[at].liters))
    :time_not_increasing => at > 0 and items[at].seconds <= items[at - 1].seconds
    :volume_not_increasing => at > 0 and items[at].liters <= items[at - 1].liters
  }
}

// No instrument comes near these bounds. They keep the sums of squares in a line's fit from
// overflowing or vanishing, and they catch the huge values that stand for a failed sensor.
pub fn is_in_range(value: F64) -> Bool { value == 0.0 or 1e-30 <= value <= 1e30 }

// Fails with the first reading that's at fault.
pub fn accept(take items: List<Reading>) -> Readings {
  claim succeeds == are_acceptable(old items)
  claim if succeeds { identical(result.items, old items) }
  claim if fails BadReading(bad) { is_fault_in(bad, old items) }

  for i, reading in items {
    number = i + 1
    if not is_in_range(reading.seconds) or not is_in_range(reading.liters) {
      fail BadReading { number, fault: :out_of_range }
    }

    if i == 0 { continue }
    if reading.seconds <= items[i - 1].seconds {
      fail BadReading { number, fault: :time_not_increasing }
    }

    if reading.liters <= items[i - 1].liters {
      fail BadReading { number, fault: :volume_not_increasing }
    }
  }

  Readings { items }
}

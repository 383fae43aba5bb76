// A run as the historian served it, and the line of JSON that it's kept as.
import json { Json }
import time { Timestamp }
import ./fouling { Run }
import ./readings { Reading }
import ./runs { Fetched, ListedRun, RunId }

pub data KeptRun { run: ListedRun, fetched: Fetched }

// A line has either the conditions and the readings, or `refused`.
data Line {
  id: RunId,
  started_at: Timestamp,
  temperature_c: F64? = none,
  pressure_kpa: F64? = none,
  readings: List<Reading>? = none,
  refused: Text? = none,
}

Line is Json {
  is_saved = true
  null_is_none = false
}

// The result has no line ending.
pub fn KeptRun.encode(self) -> Text {
  id = @run.id
  started_at = Timestamp.of(@run.started_at)
  json.encode(match @fetched {
    :refused(reason) => Line { id, started_at, refused: reason }
    :served(found) => Line {
      id,
      started_at,
      temperature_c: found.celsius,
      pressure_kpa: found.kilopascals,
      readings: found.readings,
    }
  })
}

// Returns none unless this is a line in one of the two forms.
pub fn decode(text: [u8]) -> KeptRun? {
  line = json.decode_strict<Line>(text) catch _ { return none }
  run = ListedRun { id: line.id, started_at: line.started_at.moment() }
  match (line.temperature_c, line.pressure_kpa, line.readings, line.refused) {
    (none, none, none, some(reason)) => KeptRun { run, fetched: :refused(reason) }

    // A record with no readings is a missing one, and is never assessed.
    (some(celsius), some(kilopascals), some(readings), none) if not readings.is_empty() => KeptRun {
      run,
      fetched: :served(Run { celsius, kilopascals, readings }),
    }
    else => none
  }
}

// Nothing is lost or rounded, so a run is judged from its line as it was from the historian's
// reply.
pub proof fn reads_back(kept: KeptRun) {
  require -62_167_219_200 <= kept.run.started_at.seconds() < 253_402_300_800  // the years 0 to 9999
  require kept.fetched is not :served(found) or not found.readings.is_empty()
  claim identical(decode(kept.encode()), kept)
}

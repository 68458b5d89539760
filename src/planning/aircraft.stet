// The sizes of aircraft.
import json { Json }
import sql { Row }

pub type AircraftSize = regional | narrow_body | wide_body
pub AircraftSize is Json
pub AircraftSize is Row

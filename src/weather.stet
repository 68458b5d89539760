// The routes for the airline's temperature table and the forecast. Each is replaced as a whole.
import error
import json { Json }
import server/db { Tx }
import server/http { SignedIn, Staff }
import server/verbs { Verbs }
import ./access
import ./planning/outlook { Band, Period }
import ./rounds
import ./saved_outlook

pub fn add_routes(edit router: http.Router<Text>) {
  router.query("GET /temperature-table", show_table)
  router.change("PUT /temperature-table", replace_table)
  router.query("GET /forecast", show_forecast)
  router.change("PUT /forecast", replace_forecast)
}

data TemperatureTable is Json { bands: List<Band> }

fn show_table(_: SignedIn<Text>, edit tx: Tx) -> TemperatureTable {
  TemperatureTable { bands: saved_outlook.load_bands(edit tx) }
}

fn replace_table(staff: Staff<Text>, edit tx: Tx, new: TemperatureTable) {
  error.check(not outlook.bands_overlap(new.bands), "Two bands overlap.", code: "overlap")
  tx.execute("delete from {access.bands_for_staff(staff)}")
  _ = tx.insert_all(access.bands_for_staff(staff), new.bands)
  rounds.recheck_every_flight(http.caller_of_staff(staff), edit tx)
}

data Forecast is Json { periods: List<Period> }

fn show_forecast(_: SignedIn<Text>, edit tx: Tx) -> Forecast {
  Forecast { periods: saved_outlook.load_periods(edit tx) }
}

fn replace_forecast(staff: Staff<Text>, edit tx: Tx, new: Forecast) {
  error.check(not outlook.periods_overlap(new.periods), "Two periods overlap.", code: "overlap")
  tx.execute("delete from {access.periods_for_staff(staff)}")
  _ = tx.insert_all(access.periods_for_staff(staff), new.periods)
  rounds.recheck_every_flight(http.caller_of_staff(staff), edit tx)
}

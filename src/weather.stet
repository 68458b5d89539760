// The routes for the airline's temperature table and the forecast. Each is replaced as a whole.
import error
import json { Json }
import server/db { Tx }
import server/http { SignedIn, Staff }
import server/verbs { Verbs }
import ./access
import ./departures
import ./planning/outlook { Band, Outlook, Period }

pub fn add_routes(edit router: http.Router<Text>) {
  router.query("GET /temperature-table", show_table)
  router.change("PUT /temperature-table", replace_table)
  router.query("GET /forecast", show_forecast)
  router.change("PUT /forecast", replace_forecast)
}

pub fn load_outlook(edit tx: Tx) -> Outlook {
  Outlook { bands: load_bands(edit tx), periods: load_periods(edit tx) }
}

fn load_bands(edit tx: Tx) -> List<Band> {
  tx.all<Band>("select * from {access.bands()} order by from_celsius")
}

fn load_periods(edit tx: Tx) -> List<Period> {
  tx.all<Period>("select * from {access.periods()} order by starts_at")
}

data TemperatureTable is Json { bands: List<Band> }

fn show_table(_: SignedIn<Text>, edit tx: Tx) -> TemperatureTable {
  TemperatureTable { bands: load_bands(edit tx) }
}

fn replace_table(staff: Staff<Text>, edit tx: Tx, new: TemperatureTable) {
  error.check(not outlook.bands_overlap(new.bands), "Two bands overlap.", code: "overlap")
  tx.execute("delete from {access.bands_for_staff(staff)}")
  _ = tx.insert_all(access.bands_for_staff(staff), new.bands)
  departures.recheck_sprays(http.caller_of_staff(staff), edit tx)
}

data Forecast is Json { periods: List<Period> }

fn show_forecast(_: SignedIn<Text>, edit tx: Tx) -> Forecast {
  Forecast { periods: load_periods(edit tx) }
}

fn replace_forecast(staff: Staff<Text>, edit tx: Tx, new: Forecast) {
  error.check(not outlook.periods_overlap(new.periods), "Two periods overlap.", code: "overlap")
  tx.execute("delete from {access.periods_for_staff(staff)}")
  _ = tx.insert_all(access.periods_for_staff(staff), new.periods)
  departures.recheck_sprays(http.caller_of_staff(staff), edit tx)
}

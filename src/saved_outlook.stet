// Reads the temperature table and the forecast, which the routes in weather.stet save.
import server/db { Tx }
import ./access
import ./planning/outlook { Band, Outlook, Period }

pub fn load(edit tx: Tx) -> Outlook {
  Outlook { bands: load_bands(edit tx), periods: load_periods(edit tx) }
}

pub fn load_bands(edit tx: Tx) -> List<Band> {
  tx.all<Band>("select * from {access.bands()} order by from_celsius")
}

pub fn load_periods(edit tx: Tx) -> List<Period> {
  tx.all<Period>("select * from {access.periods()} order by starts_at")
}

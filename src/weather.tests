import error
import keys
import server/scenarios
import ./scenes {
  admin, band, period, set_forecast, set_table, with_server, with_storm, write_directly,
}

with scenarios
with Keys, keys.KeyChecks = scenes.fake_keys()

test "a temperature table replaces the last one, unless it's ambiguous" {
  with_server(() => {
    expect set_table([band(-30, 5, 50, 60)]).status() == 204
    expect set_table([band(-10, 5, 40, 50), band(-25, -10, 55, 65)]).status() == 204
    expect set_table([band(-10, 5, 40, 50), band(-25, -9, 55, 65)]).text_at("code") == "overlap"
    expect set_table([band(5, -10, 40, 50)]).status() == 400
    expect set_table([band(-10, 5, 50, 40)]).status() == 400

    saved = admin().get("/temperature-table")
    expect saved.int_at("bands.size") == 2 and saved.json_at("bands.0.min_percent") == "55.0"
  })
}

test "a forecast replaces the last one, unless it's ambiguous" {
  with_server(() => {
    (morning, noon) = (period("09:00", "12:00", -5), period("12:00", "13:00", -15))
    expect set_forecast([morning]).status() == 204
    expect set_forecast([noon, morning]).status() == 204
    expect set_forecast([morning, noon, morning]).text_at("code") == "overlap"
    expect set_forecast([period("09:00", "09:00", -5)]).status() == 400

    saved = admin().get("/forecast")
    expect saved.int_at("periods.size") == 2 and saved.json_at("periods.1.celsius") == "-15.0"

    expect set_forecast([]).status() == 204
    expect admin().get("/forecast").int_at("periods.size") == 0
  })
}

// The proofs only say that some period and some band allow a spray, so there must be no other.
test "the database refuses a second temperature for a moment, or a second range for a temperature" {
  with_storm(() => {
    write_directly("update band set below_celsius = 6 where below_celsius = 5")
    write_directly("update forecast_period set ends_at = ends_at - interval '1 second'")
    expect write_directly("update band set below_celsius = below_celsius + 0.1") fails error.Error {
      ..,
    }

    expect write_directly(
      "update forecast_period set ends_at = ends_at + interval '2 seconds'"
    ) fails error.Error { .. }
  })
}

# Deicing Trucks Before Dawn

An HTTP service on Postgres that derives the strength of the fluid in each deicing truck, and schedules top-ups so that the morning's departures can all be sprayed.

# Series Due Forecast

An HTTP service on Postgres that forecasts how many of an archive's files fall due each month, for each retention series.

expect time_at(0) == "0:00.0" and time_at(739_999) == "0:07.3" and time_at(2_400_000) == "0:24.0"

const noon = Moment.from_seconds(1_800_014_400)

expect checked_minutes(noon - 1m, noon, noon) == 1
expect checked_minutes(noon - 24h, noon, noon) == 1440
expect checked_minutes(noon - 24h - 1m, noon, noon) fails :too_long
expect checked_minutes(noon, noon, noon) fails :not_in_order
expect checked_minutes(noon, noon - 1h, noon) fails :not_in_order
expect checked_minutes(noon - 1h, noon + 1m, noon) fails :not_over
expect checked_minutes(noon - 90s, noon - 30s, noon) fails :not_whole_minutes
expect checked_minutes(noon - 1h, noon - 1us, noon) fails :not_whole_minutes
expect checked_minutes(Moment.epoch() - 1h, Moment.epoch(), noon) fails :too_old

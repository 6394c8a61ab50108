# Speedy trial clock

Counts the days toward a trial deadline from a docket's events.

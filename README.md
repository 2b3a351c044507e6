# Learner Hours Logbook

An HTTP service on Postgres where learner drivers and instructors cosign lessons, and track day and night hours toward a license.

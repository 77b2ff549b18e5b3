#!/bin/sh
# Runs the largest inputs through a built program. They take a few seconds, so the time limit only
# catches work that has become quadratic.
set -e
stet build bench/main.stet -o tmp/bench
timeout 120 tmp/bench

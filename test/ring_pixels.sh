#!/bin/sh
# Runs the tests that read screenshots, which a plain `stet test` leaves out.
exec stet test --browser --scripts site/src/ring_pixels.tests

#!/bin/sh
# Resets the graphics at every stage, which takes over a minute. Run it from the project's top.
set -e
stet build
SITE=site/tmp/site test/graphics_reset.mjs --every-stage

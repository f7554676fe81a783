#!/bin/sh
# A large model is made or refused in seconds. Tests aren't optimized, so this times a build.
set -eu

stet build bench/large.stet -o tmp/large
tmp/large

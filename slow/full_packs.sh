#!/bin/sh
# Runs test/largest.py with two full packs too, which take 200,000 requests to fill. Run it in an
# empty folder, with the built server's path in PROGRAM and a free port in PORT.
set -e
"$(dirname "$0")/../test/largest.py" --full-packs

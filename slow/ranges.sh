#!/bin/sh
# Checks the ranges with enough runs to measure how often they hold. It takes about half an hour.
# Set PROGRAM to the built program.
set -eu

"$PROGRAM" --check-ranges 100 --seed 1000

#!/bin/sh
# Listens to the built page as its sound is stopped and resumed around the final chord.
exec "$(dirname "$0")/listen.py" chord.js

#!/bin/sh
# Listens to the built page, and films it, with Keep it to a minute on.
exec "$(dirname "$0")/listen.py" minute.js

#!/bin/sh
# Pays 50,000 loads in one run and then corrects them all, which takes a few minutes. It needs
# PROGRAM, PORT, and an empty database in DATABASE_URL.
set -e
DAYS=250 exec "$(dirname "$0")/../test/season.py"

#!/bin/sh
# A season of 400 nests with 50 visits each, 1 entry in 100 miscounted and 1 nest in 10 laying again.
exec python3 "$(dirname "$0")/colony.py" 400 3 1 2 10

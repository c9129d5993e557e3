#!/bin/sh
# Run this from the top of the project.
exec callers/run.sh quota 5000 4000000

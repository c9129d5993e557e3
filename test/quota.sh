#!/bin/sh
exec callers/run.sh quota 1000 1000000

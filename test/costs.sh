#!/bin/sh
exec callers/run.sh costs 1000 1000000

#!/bin/sh
exec callers/run.sh mixed

#!/bin/sh
exec callers/run.sh growing 200000

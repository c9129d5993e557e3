#!/bin/sh
exec callers/run.sh large

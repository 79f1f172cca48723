#!/bin/sh
# The page ships as JavaScript, whose exp, pow and whole numbers aren't the native ones that
# `stet test` uses. So this runs every test that has no page again, as JavaScript.
exec stet test --js

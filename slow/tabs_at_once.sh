#!/bin/sh
# Ten tries of each case, which takes a few minutes. Run it from the project's top.
stet build && SITE=site/tmp/site test/tabs_at_once.mjs 10

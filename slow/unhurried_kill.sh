#!/bin/sh
# A kill after a game with a choice every three seconds, by when Chromium has put some of it on disk.
# Run it from the project's top, after `stet build`.
SITE=site/tmp/site exec test/killed_browser.py 3

#!/bin/sh
# Starts Chromium for test/play.sh, with its network service inside the browser's own process.
# As a separate process it outlives the browser, and saves "Network Persistent State" in the profile
# just as that folder is being removed, which fails the script with ENOTEMPTY.
exec chromium --enable-features=NetworkServiceInProcess2 "$@"

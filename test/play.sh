#!/bin/sh
# Starts the built server, opens its first screen in Chromium, and saves a picture in tmp/frames.png.
# It fails on a 500, or if the page is blank, or logs or throws an error.
# It's skipped if Chromium doesn't start. To have it fail instead, as in CI, remove --skip-without-chromium.
cd "$(dirname "$0")/.." || exit

# The helper sometimes stops as it deletes Chromium's profile, which Chromium is still writing. That
# says nothing of the app, so it's run again. Any other failure is final.
for _ in 1 2 3 4 5; do
  output=$(node "$STET_ROOT/web/browser/screenshots.mjs" --skip-without-chromium "$PROGRAM" tmp/frames.png 2>&1)
  status=$?
  case $output in
    *"ENOTEMPTY: directory not empty, rmdir"*/browser-*) ;;
    *) break ;;
  esac
done
printf '%s\n' "$output"
exit $status

#!/bin/sh
# Starts the built server, opens its first screen in Chromium, and saves a picture in tmp/frames.png.
# It fails on a 500, or if the page is blank, or logs or throws an error.
# It's skipped if Chromium doesn't start. To have it fail instead, as in CI, remove --skip-without-chromium.
cd "$(dirname "$0")/.." || exit

# screenshots.mjs kills Chromium and deletes its profile at once. A separate network process would outlive the kill
# and save its state in that profile, which fails the deleting with ENOTEMPTY. So keep the network in the main process.
if REAL_CHROME=$(command -v "${CHROME:-chromium}"); then
  CHROME=$(mktemp) || exit
  printf '%s\n' '#!/bin/sh' 'exec "$REAL_CHROME" --enable-features=NetworkServiceInProcess2 "$@"' > "$CHROME" || exit
  chmod +x "$CHROME" || exit
  export CHROME REAL_CHROME
fi

exec node "$STET_ROOT/web/browser/screenshots.mjs" --skip-without-chromium "$PROGRAM" tmp/frames.png

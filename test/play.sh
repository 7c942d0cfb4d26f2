#!/bin/sh
# Starts the built server, opens its first screen in Chromium, and saves a picture in tmp/frames.png.
# It fails on a 500, or if the page is blank, or logs or throws an error.
# It's skipped if Chromium doesn't start. To have it fail instead, as in CI, remove --skip-without-chromium.

# The check ends by killing Chromium and removing its profile at once. On a busy machine Chromium's
# helpers are still writing there, and that fails with ENOTEMPTY. So give it a profile in the folder
# that this script starts in, which stet clears away later.
if REAL_CHROME=$(command -v "${CHROME:-chromium}"); then
  export REAL_CHROME CHROME="$PWD/start-chromium"
  cat > "$CHROME" <<'END'
#!/bin/sh
for argument; do
  shift
  case $argument in --user-data-dir=*) argument="--user-data-dir=$(dirname "$0")/profile" ;; esac
  set -- "$@" "$argument"
done
exec "$REAL_CHROME" "$@"
END
  chmod +x "$CHROME" || exit
fi

cd "$(dirname "$0")/.." || exit
exec node "$STET_ROOT/web/browser/screenshots.mjs" --skip-without-chromium "$PROGRAM" tmp/frames.png

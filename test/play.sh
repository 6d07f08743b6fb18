#!/bin/sh
# Starts the built server, opens its first screen in Chromium, and saves a picture in tmp/frames.png.
# It fails on a 500, or if the page is blank, or logs or throws an error.
# It's skipped if Chromium doesn't start. To have it fail instead, as in CI, remove --skip-without-chromium.
cd "$(dirname "$0")/.." || exit

# The last line ends by killing Chromium and deleting its profile. Chromium's network service is usually a
# process of its own, which then saves a file there, and on a busy machine that fails the deletion with
# ENOTEMPTY. So run the service inside the browser's process, where it dies with it.
if REAL_CHROME=$(command -v "${CHROME:-chromium}"); then
  export REAL_CHROME CHROME="$PWD/tmp/play-chromium"
  mkdir -p tmp || exit
  cat > "$CHROME" <<'END' || exit
#!/bin/sh
exec "$REAL_CHROME" --enable-features=NetworkServiceInProcess2 "$@"
END
  chmod +x "$CHROME" || exit
fi

exec node "$STET_ROOT/web/browser/screenshots.mjs" --skip-without-chromium "$PROGRAM" tmp/frames.png

#!/bin/sh
# Starts the built server, opens its first screen in Chromium, and saves a picture in tmp/frames.png.
# It fails on a 500, or if the page is blank, or logs or throws an error.
# It's skipped if Chromium doesn't start. To have it fail instead, as in CI, remove --skip-without-chromium.
cd "$(dirname "$0")/.." || exit

# The script below deletes the profile folder that it gave Chromium as soon as the main process ends.
# Chromium's helpers are still writing there, so on a busy machine that fails with ENOTEMPTY. This
# launcher keeps the profile in tmp/ instead, until the next run.
if PLAY_CHROMIUM=$(command -v chromium); then
  export PLAY_CHROMIUM PLAY_FOLDER="$PWD/tmp/play-browser"
  rm -rf "$PLAY_FOLDER" && mkdir -p "$PLAY_FOLDER" || exit
  cat > "$PLAY_FOLDER/chromium" <<'END'
#!/bin/sh
for word; do
  shift
  case $word in --user-data-dir=*) word="--user-data-dir=$PLAY_FOLDER/profile" ;; esac
  set -- "$@" "$word"
done
exec "$PLAY_CHROMIUM" "$@"
END
  chmod +x "$PLAY_FOLDER/chromium" || exit
  PATH="$PLAY_FOLDER:$PATH"
fi

exec node "$STET_ROOT/web/browser/screenshots.mjs" --skip-without-chromium "$PROGRAM" tmp/frames.png

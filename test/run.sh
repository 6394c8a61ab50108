#!/bin/sh
# Tries the built program, $PROGRAM, with real child processes and a very large docket.
set -eu

fail() { echo "$1"; exit 1; }

cat > docket <<'END'
2026-03-02 indictment
2026-03-09 arraignment
2026-04-01 motion filed: suppress
END

# Each of Linux's clipboard programs is allowed to run, and gets the marked date.
for copier in wl-copy xclip xsel; do
  mkdir "$copier"
  printf '#!/bin/sh\n/bin/cat > "%s/copied"\n' "$PWD/$copier" > "$copier/$copier"
  chmod +x "$copier/$copier"
  DISPLAY=:0 WAYLAND_DISPLAY=wayland-0 PATH="$PWD/$copier" "$PROGRAM" docket --as-of 2026-06-01 > out
  [ "$(cat "$copier/copied")" = 'July 19, 2026 (provisional)' ] || fail "$copier got the wrong text"
  if grep -q 'NOT copied' out; then fail "$copier worked, and the report says that it didn't"; fi

  echo 'exit 1' >> "$copier/$copier"
  DISPLAY=:0 WAYLAND_DISPLAY=wayland-0 PATH="$PWD/$copier" "$PROGRAM" docket --as-of 2026-06-01 > out
  [ "$(sed -n 2p out)" = 'The deadline was NOT copied to the clipboard.' ] || fail "the report hides that $copier failed"
done

if grep -qi final out; then fail 'a provisional deadline was called final'; fi

# A refused docket is named, even with a byte that isn't UTF-8, and the last date stays copied.
refused=$(printf 'r\377e.txt')
echo '2026-03-02 indictment' > "$refused"
code=0
DISPLAY=:0 PATH="$PWD/xclip" "$PROGRAM" "$refused" 2> err || code=$?
cat > expected <<'END'
speedy-trial: r�e.txt: the clock hasn't started: the docket has no first appearance or arraignment
speedy-trial: nothing was copied, so the clipboard is as it was
END
diff expected err && [ "$code" = 1 ] || fail "a refusal was wrong, and exited with $code"
[ "$(cat xclip/copied)" = 'July 19, 2026 (provisional)' ] || fail 'a refusal changed the clipboard'

code=0
"$PROGRAM" docket --no-copy > /dev/full 2> err || code=$?
[ "$code" = 3 ] || fail "lost output exited with $code"

code=0
"$PROGRAM" docket --brief --no-copy > /dev/full 2> err || code=$?
[ "$code" = 3 ] || fail "a lost brief line exited with $code"

# This ledger is more than a pipe holds, so head leaves before its end.
PATH=/nowhere "$PROGRAM" docket --as-of 2026-06-01 --limit 100000 2> err | head -n 1 > out
grep -q 'NOT copied' err || fail 'a closed pipe hid the failed copy'

# 10,000 motions over 90 years, newest first. Each year's lie within January 1 to 28.
awk 'BEGIN {
  for (n = 10000; n > 0; n--) {
    printf "%d-01-%02d motion decided: %d\n", 1930 + n % 90, 28, n
    printf "%d-01-%02d motion filed: %d\n", 1930 + n % 90, 1 + int(n / 90) % 28, n
  }
  print "1929-12-31 indictment\n1929-12-31 arraignment"
}' > large

# Those years have 32,872 days, of which 90 * 28 are excluded.
"$PROGRAM" large --no-copy --as-of 2020-01-01 --limit 30352 > out
[ "$(head -n 1 out)" = 'Final deadline on this docket: Tuesday, December 31, 2019' ] || fail "$(head -n 1 out)"
[ "$(grep -c '  excluded: ' out)" = 2520 ] || fail 'the large ledger has the wrong excluded days'

# The same docket with the 111 motions of 2019 disputed, and a trial that's a day late.
sed 's/^\(2019-01-..\) motion filed/\1 disputed motion filed/' large > disputed
echo '2020-01-01 trial set for 2020-01-01' >> disputed
"$PROGRAM" disputed --no-copy --as-of 2020-01-01 --limit 30352 > out
[ "$(head -n 1 out)" = 'Final deadline on this docket: Tuesday, December 31, 2019' ] || fail "$(head -n 1 out)"
[ "$(grep -c ': deadline 2019-12-31, trial LATE by 1\.$' out)" = 111 ] || fail 'an objection freed a day that another motion covers'
grep -qx '  All: deadline 2019-12-03, trial LATE by 29\.' out || fail "$(grep '  All: ' out)"

# The latest trial that the calendar allows.
printf '2026-03-02 indictment\n2026-03-09 arraignment\n2026-03-09 trial set for 9999-12-31\n' > far
"$PROGRAM" far --no-copy --as-of 2026-03-09 | tail -n 1 > out
[ "$(cat out)" = '  9999-12-31 Fri  day 2912375  <- trial' ] || fail "$(cat out)"

"$PROGRAM" far --brief --no-copy --as-of 2026-03-09 > out
[ "$(cat out)" = '2026-05-18  far: 0 days counted, 70 left; trial LATE by 2,912,305.' ] || fail "$(cat out)"

# A list of brief lines sorts by date. The option can come before the docket.
for client in docket disputed; do
  "$PROGRAM" --brief "$client" --no-copy --as-of 2026-06-01 --limit 30352
done | sort > out
cat > expected <<'END'
2019-12-31  disputed: the limit was reached 2,344 days ago; trial LATE by 1; 1 warning.
2109-06-16  docket: 22 days counted, 30,330 left; 3 warnings (provisional).
END
diff expected out || fail 'the brief lines are wrong'

# 200,000 continuances, latest first. Each overlaps the rest, and only the last line lies within any.
awk 'function day(n) { return sprintf("%d-%02d-%02d", 2030 + int(n / 336), 1 + int(n / 28) % 12, 1 + n % 28) }
BEGIN {
  print "2026-03-02 indictment\n2026-03-09 arraignment"
  for (n = 200000; n > 0; n--) printf "2026-03-09 continuance from %s through %s with findings: x\n", day(n), day(n + 200000)
  printf "2026-03-09 continuance from %s through %s without findings\n", day(1000), day(1001)
}' > continued
"$PROGRAM" continued --no-copy --as-of 2026-03-09 | grep 'lies within' > out
[ "$(cut -d , -f 1 out)" = '  Line 200003: this continuance lies within that of line 199003' ] || fail "$(head -n 3 out)"

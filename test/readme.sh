#!/bin/sh
# Runs README.md's examples in a new program outside this project, as a user would. The first is a
# whole program, and the rest go at the end of its `main`. They have to print just what it shows.
set -eu

package=$PWD
scratch=$(mktemp -d)
trap 'rm -rf "$scratch"' EXIT
cd "$scratch"

stet new app tool empty > /dev/null
cd app
stet add "$package" council/noisematch > /dev/null
cp -R "$package/demo/logs" logs
awk '
  { print }
  /^limits src\/main.stet/ { print "  may read logs" }
  /^package council\/noisematch/ { print "  may use files.read" }
' package.stet > granted
mv granted package.stet

awk '
  /^```stet/ { examples++; is_code = 1; next }
  /^```/ { is_code = 0 }
  is_code && examples == 1 && $0 != "}" { print }
  is_code && examples > 1 { print "  " $0 }
  END { print "}" }
' "$package/README.md" > src/main.stet

awk '/^```/ { is_shown = $0 == "```text"; next } is_shown' "$package/README.md" > shown
stet run src/main.stet > printed
diff shown printed

# The first example finds the party, and so does carrying on.
head -n 1 printed | grep -q '^55\.50 dB is 10\.50 dB over, '
grep -q '^matched(.*"mill-lane.csv".* level: 55\.50,' printed

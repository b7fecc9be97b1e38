#!/bin/sh
# Each example in the docs compiles with no warning, and prints the text that's shown below it.
set -e
package=$(pwd)
folder=$(mktemp -d)
trap 'rm -rf "$folder"' EXIT

stet new "$folder/user" tool empty
cd "$folder/user"
stet add "$package" local/contention
rm -f src/main.tests

awk -v folder="$folder" '
  /^```stet$/ { examples++; out = folder "/" examples ".stet"; next }
  /^```text$/ { out = folder "/" examples ".txt"; next }
  /^```$/ { out = "" }
  out { print > out }
' "$package/README.md" "$package"/docs/*.md

for example in "$folder"/*.stet; do
  cp "$example" src/main.stet
  stet check > "$folder/report" 2>&1 || { cat "$folder/report"; exit 1; }
  if grep warning "$folder/report"; then exit 1; fi
  stet run src/main.stet > "$folder/printed"
  diff "${example%.stet}.txt" "$folder/printed"
done

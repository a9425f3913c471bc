#!/bin/sh
set -e

# Uses the package from a new program that doesn't trust it, which its own tests can't do. It
# follows README.md's setup, builds or runs every example there, and runs test/importer/'s tests.
package=$PWD
scratch=$(mktemp -d)
trap 'rm -rf "$scratch"' EXIT
cd "$scratch"
ln -s "$package" probing

# Prints the block of README.md that's marked file=$1.
example() {
  sed -n "\\|^\`\`\`[a-z]* file=$1\$|,/^\`\`\`\$/p" "$package/README.md" | sed '1d;$d'
}

if grep -n '^```stet$' "$package/README.md"; then
  echo "that example needs a file= name, so that it's tried"
  exit 1
fi

example setup.sh > setup.sh
. ./setup.sh
for file in $(sed -n 's/^```stet file=//p' "$package/README.md"); do
  example "$file" > "$file"
done

# The first example uses the real clock, so only the form of its lines has to be as shown.
form='^[-0-9T:]*\.000Z sent=[0-9]+ received=[0-9]+ lost=[0-9]+( late=[0-9]+)?'
form="$form( min=[^ ]+ mean=[^ ]+ max=[^ ]+)?( suspect:( [-a-z]+)+)?\$"
example printed.txt > shown.txt
stet run > printed.txt
for lines in shown.txt printed.txt; do
  cat $lines
  if grep -Ev "$form" $lines; then exit 1; fi
  grep -q ' min=' $lines
  tail -n 1 $lines | grep -q partial
done

stet build src/quarters.stet --dev -o quarters
cp "$package"/test/importer/*.tests src/
stet test

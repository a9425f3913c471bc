#!/bin/sh
set -e

# Adds the package to a new program with just the grants that README.md names, and builds the first
# example there. The package's own tests can't show that its users needn't trust it.
package=$PWD
app=$(mktemp -d)
trap 'rm -rf "$app"' EXIT
cd "$app"

mkdir src
head -n 1 "$package/package.stet" > package.stet
sed 's|^import probing|import acme/probing|' "$package/demo/udp_echo.stet" > src/udp_echo.stet
awk '/^```/ { fences += 1; next } fences == 1' "$package/README.md" > src/main.stet

# Exit code 3 asks for grants, and the build fails if it needs any beyond these.
stet add "$package" acme/probing || [ $? -eq 3 ]
echo '  may use Clock, tasks' >> package.stet
stet build src/main.stet --dev -o app

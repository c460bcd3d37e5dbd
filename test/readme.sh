#!/bin/sh
# Runs README.md's examples in a new project, as it tells a user to, and compares what each prints
# with the block that follows it.
set -e
package=$PWD
user=$(mktemp -d)
trap 'rm -rf "$user"' EXIT

stet run demo/main.stet

stet new "$user" tool empty
cd "$user"
stet add "$package" local/laws

# Prints README.md's nth fenced block.
block() {
  awk -v n="$1" '/^```/ { fences++; next } fences == 2 * n - 1' "$package/README.md"
}

# There are three examples, each with its output. A new one has to be added below.
[ "$(grep -c '^```' "$package/README.md")" -eq 12 ]

for example in 3 5; do
  block $example > src/main.stet
  stet run > printed
  block $((example + 1)) | diff - printed
done

# The first example is a test that fails, and `stet test` shows the report among its own words.
block 1 > src/weights.stet
if stet test > printed 2>&1; then
  echo "README.md's failing test passed"
  exit 1
fi

sed -n 's/^ *- *[0-9]* | //p' printed > report
block 2 | diff - report

#!/bin/sh
# Runs the example in README.md as a user would, in a new project that adds this package. It has to
# print just what the comments after its calls of Console.print say.
set -e
package=$PWD
project=$(mktemp -d)
trap 'rm -rf "$project"' EXIT
cd "$project"

stet new . tool empty
stet add "$package" acme/weave
sed -n '/^```stet$/,/^```$/p' "$package/README.md" | grep -v '^```' > src/main.stet
sed -n 's|.*Console\.print(.*)  // ||p' src/main.stet > expected
test -s expected

stet build src/main.stet --dev -o example
./example > printed
diff expected printed

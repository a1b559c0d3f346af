#!/bin/sh
# Follows README.md's commands in an empty folder, and checks what each of its examples prints.
set -e
package=$(pwd)
folder=$(mktemp -d)
trap 'rm -rf "$folder"' EXIT

# Prints the README's block of that language and number.
block() {
  awk -v start="\`\`\`$1" -v wanted="$2" '
    /^```/ { is_inside = $0 == start && ++count == wanted; next }
    is_inside
  ' "$package/README.md"
}

cd "$folder"
eval "$(block sh 1 | sed 's|PATH/TO/THIS/FOLDER|"$package"|')"
for number in 1 2; do
  block stet $number > src/main.stet
  printed=$(sh -ec "$(block sh 2)" | tail -n 1)
  expected=$(sed -n 's/^It prints `\([^`]*\)`.*/\1/p' "$package/README.md" | sed -n "${number}p")
  echo "Example $number printed: $printed"
  [ -n "$expected" ]
  [ "$printed" = "$expected" ]
done

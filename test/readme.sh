#!/bin/sh
# Callers copy the README's examples, so each has to print what its comments say.
set -eu

mkdir -p tmp
program=tmp/readme.stet
trap 'rm -f "$program"' EXIT

for heading in '## Getting started' '## Queues and logs' '## Mistakes to avoid'; do
  sed -n "/^$heading\$/,/^\`\`\`\$/p" README.md |
    sed '1,/^```stet$/d; $d; s|local/fragments|fragments|' > "$program"
  expected=$(sed -n 's|.*Console\.print.*  // ||p' "$program")
  if [ -z "$expected" ]; then
    echo "There's no example under: $heading"
    exit 1
  fi

  printed=$(stet run "$program")
  if [ "$printed" != "$expected" ]; then
    printf '%s\n' "The example under $heading printed:" "$printed"
    exit 1
  fi
done

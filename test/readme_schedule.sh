#!/bin/sh
# Runs the program under "Schedules" in README.md, which has to print just what's shown below it.
set -e
mkdir -p tmp
block() {
  sed -n '/^## Schedules/,/^## Failures/p' README.md | sed -n "/^\`\`\`$1/,/^\`\`\`\$/p" | sed '1d;$d'
}

block stet | sed 's|seismic/readmerge|readmerge|' > tmp/readme_schedule.stet
stet build tmp/readme_schedule.stet --dev -o tmp/readme_schedule
tmp/readme_schedule > tmp/readme_schedule.actual
block text | diff - tmp/readme_schedule.actual

#!/bin/sh
# Makes a copy of the project in which reading a history fails with an internal error whenever the
# case has 17 seats. The proof in src/privacy.stet has to refuse that if it comes before the query
# asks who is reading, and allow it if it comes after. This can take five minutes.
set -eu
cd "$(dirname "$0")/.."
copy=$(mktemp -d)
trap 'rm -rf "$copy"' EXIT
git ls-files | tar -cf - -T - | tar -xf - -C "$copy"
cd "$copy"
mv src/history.stet original

prove_with_failure_before() {
  awk -v mark="$1" '
    /^import/ && !imported++ { print "import error" }
    index($0, mark) { print "  if db.seats.count_under(case_id) == 17 { fail error.new(500) }" }
    { print }
  ' original > src/history.stet
  grep -q '== 17' src/history.stet && stet prove outsiders_are_told_nothing > report 2>&1
}

prove_with_failure_before 'newest_first =' || { cat report; exit 1; }
if prove_with_failure_before 'viewer = access.viewer_for'; then
  echo "The proof misses the leak."
  exit 1
fi
grep 'the claim at src/privacy.stet' report || { cat report; exit 1; }
echo "The proof refuses the leak."

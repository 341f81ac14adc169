#!/bin/sh
# Checks that `stet prove` refuses a mutation that removes another person, even if it passes itself
# off as the conversion of old addresses. It works on a scratch copy of the last commit.
set -e
cd "$(dirname "$0")/.."
scratch=$(mktemp -d)
trap 'rm -rf "$scratch"' EXIT

expect_refused() {
  git archive HEAD | tar -x -C "$scratch"
  printf '\nexport mutation %s {\n  %s\n  db.people.remove(id)\n}\n' "$1" "$2" \
    >> "$scratch/src/companies.stet"
  (cd "$scratch" && stet check --fix)
  report=$(cd "$scratch" && stet prove 2>&1) && { echo "This was proved: $1 $2"; exit 1; }
  echo "$report" | grep "this rule is broken if the function at companies.stet"
}

expect_refused 'oust(_user: User, edit db: State, id: Text)' ''
expect_refused 'oust(_user: User, edit db: State, id: Text)' 'db.respellings += 1'
expect_refused 'oust(_user: User?, edit db: State, id: Text) by anyone' 'db.respellings += 1'
echo "Each was refused."

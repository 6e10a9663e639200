#!/bin/sh
# Checks that a caller can't give a cost that may be missing, which could be taken for certainty.
set -eu

mkdir -p tmp
caller=tmp/missing_cost.stet
trap 'rm -f "$caller"' EXIT

check_report() {
  cat > "$caller" <<STET
import faultfinder

pub fn report(cell: Str, number: Int, costs: Map<Text, faultfinder.Cost>) -> faultfinder.Report {
  _ = (cell, number, costs)
  $1
}
STET
  stet check "$caller" 2>&1
}

expect_refused() {
  if ! check_report "$1" | grep -q 'missing_cost.stet:5:.*type-mismatch'; then
    echo "expected a type mismatch for $1"
    exit 1
  fi
}

# A number that's negative, a cell that's blank, and a kind of caller that has no cost.
for cost in 'faultfinder.Cost.of(number)' 'cell.to_int()' 'costs.get(cell)'; do
  check_report "faultfinder.outage(\"well\", $cost else panic(\"no cost\"))"
  expect_refused "faultfinder.outage(\"well\", $cost)"
  expect_refused "faultfinder.working(\"well\", $cost)"
  expect_refused "faultfinder.Report { node: \"well\", is_working: false, doubt_cost: $cost }"
  expect_refused "faultfinder.Report { node: \"well\", is_working: false, doubt_cost: :amount($cost) }"
done

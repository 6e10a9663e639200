// Reports have no sender or time. These show what follows, and that README.md's advice works.
import faultfinder {
  Citation, Report, ReportError, certainly_working, found_broken, outage, working,
}
import ./helpers { feeder }

test "a report that's given twice counts twice" {
  call = outage("Ada", 15)
  once = feeder().diagnose([call])
  expect once.faults == [] and once.doubted == [Citation { index: 0, node: "Ada" }]
  expect feeder().diagnose([call, call]).suspects() == ["east"]
}

test "a later report never replaces one that a node was found broken" {
  stale = [found_broken("east"), outage("Cleo", 50)]
  expect feeder().diagnose(stale + [working("Ada", 100)]).suspects() == ["east", "west"]
  expect feeder().diagnose(stale + [certainly_working("Ada")]) fails ReportError.contradictory(_)
}

test "dropping a repaired node's reports leaves just the broken node that's beneath it" {
  reports: List<Report> = [found_broken("east"), outage("Ben", 50), found_broken("Ada")]
  expect feeder().diagnose(reports).repairs() == ["east", "Ada"]

  kept = reports.filter(report => report.is_found_broken and report.node != "east")
  expect feeder().diagnose(kept + [certainly_working("Ben")]).repairs() == ["Ada"]
}

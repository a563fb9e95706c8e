import ./evidence { Condition }
import ./state { Finding, Trouble }

type Day = Int where 0 <= it <= 9

// `clears` picks an earlier report, whose trouble this one saw gone.
data Outing { day: Day, is_elsewhere: Bool, lifetime: Day?, clears: Day?, is_withdrawn: Bool }

fn on(day: Int) -> Moment { Moment.epoch() + 24h * day }

fn to_report(outing: Outing) -> Report {
  var finding = Finding {
    section_id: if outing.is_elsewhere { "ford road" } else { "ford" },
    met: [],
    gone: [],
  }

  if outing.lifetime is some(days) {
    finding.met.push(Trouble { kind_id: "mud", note: "", fades_at: on(outing.day + days + 1) })
  }

  if outing.clears is some(number) {
    finding.gone.push(SightingId { report_id: number.zero_pad(6), kind_id: "mud" })
  }

  Report {
    author_id: "ann",
    walk_id: "loop",
    walked_at: on(outing.day),
    findings: [finding],
    note: "",
    withdrawn_by: if outing.is_withdrawn { "ann" } else { none },
  }
}

test "the reports that are skipped make no difference" (outings: List<Outing>, days_later: Day) {
  var db = State {}, every_visit = List<Visit>()
  now = on(9 + days_later)
  for number, outing in outings {
    (id, report) = (number.zero_pad(6), to_report(outing))
    db.reports.insert(id, report)
    if not outing.is_elsewhere and not outing.is_withdrawn {
      every_visit.push(visit(id, report.walked_at, report.findings[0]))
    }

    expect evidence.condition(to_section(db, "ford"), now) == evidence.condition(every_visit, now)
  }
}

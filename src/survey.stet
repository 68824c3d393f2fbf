// What's found along one lot line, for each solid.
import big { Integer }
import ./building { Building }
import ./lot { Lot }
import ./limit { Limit }
import ./through { Through }

// `line` is the lot line's name.
pub data Finding { line: Text, through: Through }

// `findings` has a place for each solid, which is none unless it's listed and pokes through.
pub data Survey { findings: List<Finding?> }

pub fn Survey.new(
  site: Lot,
  proposal: Building,
  line: Size,
  limit: Limit,
  step: Integer,
  lists_all: Bool,
) -> Survey {
  require step.sign() > 0

  findings = proposal.solids.map(solid => {
    found = if lists_all { through.find(limit, solid.triangles(), step) } else { none }
    found.map(some_through => Finding { line: site.name(line), through: some_through })
  })

  Survey { findings }
}

// The slow search, which measures points as it goes, and so gives each radius exactly.

import parallel
import ./findings { Findings, Request }
import ./lookout { Lookout }
import ./queue { Stop }
import ./ranking { Ranking }
import ./tile { Lane, each_lane }

// This many lanes go through the tiles together, so that each point is fetched just once for them.
const together = 8

pub fn search(request: Request, stops: [Stop]) -> Findings {
  from request
  claim result.listed.is_empty()

  Request { cloud, home, wanted, rank, cap } = request
  var chosen = List<Lane>()
  each_lane(wanted, lane => chosen.push(lane))

  measured = parallel.filled_by(chosen.size.ceil_div(together), part => {
    var rankings =
      chosen.chunk_up_to(part, together).map(lane => Ranking(home.points[lane], rank, cap))
    var lookout = Lookout(cloud)
    for stop in stops {
      for edit ranking in rankings { ranking.offer_tile(cloud, edit lookout, stop.tile) }
    }

    rankings.map(ranking => ranking.radius(cloud))
  })

  var findings = Findings(request)
  for at, radius in measured.flatten() { findings.set_radius(chosen[at], radius) }
  findings
}

// The ballot boxes that explanations are looked for in: a booth's own, and its neighbors'.
import server/db { Tx }
import ./access
import ./booths { Booth }
import ./explanations { BallotBox }
import ./revisions { Revision }

// Returns a box for each tally of the booth's latest revision, if it has one.
pub fn own(booth: Booth, latest: Revision?) -> List<BallotBox> {
  claim if latest is none { result.size == 0 }
  claim if latest is some(revision) {
    result.size == revision.tallies.size and every at, box in result {
      box.tally == revision.tallies[at]
        and box.revision == revision.number
        and box.booth_id == booth.id.value
        and box.booth_name == booth.name
    }
  }

  revision = latest else return []
  revision.tallies.map(tally => BallotBox {
    booth_id: booth.id.value,
    booth_name: booth.name,
    revision: revision.number,
    tally,
  })
}

// Returns the boxes in the latest revision, confirmed or not, of each other booth at the site.
pub fn nearby(edit tx: Tx, booth: Booth) -> List<BallotBox> {
  tx.all<BallotBox>("""
    select booth.name as booth_name, tally.*
    from {access.booths()} join {access.tallies()} on tally.booth_id = booth.id
    where booth.site_id = {booth.site_id} and booth.id <> {booth.id}
      and tally.revision = (select max(number) from {access.revisions()} where booth_id = booth.id)
    order by booth.id, array_position(booth.elections, tally.election)
    """)
}

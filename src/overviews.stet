// An overview says where each of a site's booths stands now, and how many papers are missing. Like
// a report, it's worked out for each request, and never saved.
import json { Json }
import server/db { Tx }
import server/http { SignedIn }
import server/row_ids { Id }
import server/verbs { Verbs }
import ./access { Booths, Login }
import ./booths { Booth }
import ./papers
import ./piles { Recounted }
import ./recounts
import ./revisions { Revision }
import ./sites { Site }
import ./status { NextStep, Status }

// A query can't write, and all of its statements see the database as it was at one moment.
pub fn add_routes(edit router: http.Router<Login>) {
  router.query("GET /sites/:site_id/overview", show_overview)
}

// A booth that has entered nothing has no `missing` or `extra`, since 0 would say that all is well.
data Summary {
  id: Id<Booths>,
  name: Text,
  revision: Int?,
  status: Status,
  next_step: NextStep?,
  missing: Int?,
  extra: Int?,
}

Summary is Json { writes_null = true }

data Overview is Json { site: Site, missing: Int, extra: Int, booths: List<Summary> }

fn show_overview(_: SignedIn<Login>, edit tx: Tx, site_id: Int) -> Overview {
  site = sites.find(edit tx, site_id)
  listed = booths.at_site(edit tx, site_id)
  ids = listed.map(booth => booth.id.value)
  latest = revisions.latest_of_each(edit tx, ids)
  recounted = recounts.latest_at_each(edit tx, ids)
  summaries = listed.map(booth => {
    summary_of(booth, latest.get(booth.id.value), recounted.get(booth.id.value) else Recounted())
  })

  overview_of(site, summaries)
}

fn overview_of(site: Site, summaries: [Summary]) -> Overview {
  claim result.site == site and result.booths == summaries
  claim result.missing == summaries.sum(each => if each.missing is some(count) { count } else { 0 })
  claim result.extra == summaries.sum(each => if each.extra is some(count) { count } else { 0 })

  Overview {
    site,
    missing: summaries.sum(summary => summary.missing else 0),
    extra: summaries.sum(summary => summary.extra else 0),
    booths: summaries,
  }
}

fn summary_of(booth: Booth, latest: Revision?, recounted: Recounted) -> Summary {
  claim result.id == booth.id and result.name == booth.name
  claim (result.status, result.next_step) == status.progress(latest, recounted)
  claim if latest is none {
    result.revision is none and result.missing is none and result.extra is none
  }

  claim if latest is some(shown) {
    result.revision == shown.number
      and result.missing == papers.missing(shown.tallies)
      and result.extra == papers.extra(shown.tallies)
  }

  // A booth that's shown as done never has a paper missing, or one too many.
  claim if result.status is :accounted_for { result.missing == 0 and result.extra == 0 }

  (current, next_step) = status.progress(latest, recounted)
  Summary {
    id: booth.id,
    name: booth.name,
    revision: latest?.number,
    status: current,
    next_step,
    missing: latest.map(shown => papers.missing(shown.tallies)),
    extra: latest.map(shown => papers.extra(shown.tallies)),
  }
}

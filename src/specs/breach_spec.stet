// Terms for the claims about breach.stet.

import ../breach { Breach }
import ../outlook { Outlook }
import ./limit_spec { excess_of }
import ./rounding_spec

// A breach gives the worst of a path, and the first sample that's as bad, apart from rounding.
pub spec fn gives_the_worst(breach: Breach, outlook: Outlook, path: [F64]) -> Bool {
  worst = excess_of(outlook.limit, breach.predicted)
  nearly = worst - rounding_spec.rounding(outlook)
  (any value in path { identical(value, breach.predicted) })
    and (every value in path { excess_of(outlook.limit, value) <= worst })
    and breach.samples_ahead < path.size
    and not (excess_of(outlook.limit, path[breach.samples_ahead]) < nearly)
    and every sample in 0..breach.samples_ahead { excess_of(outlook.limit, path[sample]) < nearly }
}

pub spec fn is_about(breach: Breach, outlook: Outlook) -> Bool {
  identical(breach.limit, outlook.limit) and identical(breach.margin, outlook.margin)
}

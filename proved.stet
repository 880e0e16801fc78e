// Laws about several calls. This module is only here for its proofs, and can't be imported.
// Each public law is a promise to users. The lemmas in laws/lemmas.stet are only steps toward
// those.

part laws/plans, laws/cut_offs, laws/schedules, laws/lemmas

must be proved

import ./jitter
import ./pacing { Job, Limit }
import ./serial_time { elapsed }
import ./sigwindow {
  Planner, RecordSet, Schedule, Serial, Signature, Signing, Window, job_for, jobs_of, record_seed,
  waits_of,
}

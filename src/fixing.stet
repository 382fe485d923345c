// Why a debt is fixed. A fixed debt's debtor and amount can't change, and while anyone is seated,
// closing it takes a proposal. `rules.is_fixed` says this again by itself, since it checks this
// code.
import time
import ./access { Viewer }
import ./state { State }

// Someone has given instructions on the debt, or else a member's line covers it.
pub type Cause = instructed | covered

// Returns none if it isn't fixed. A caller that has every seat's sums already can pass
// `is_covered`, so that they aren't worked out again.
pub fn why_fixed(
  db: State,
  viewer: Viewer,
  debt_id: Str,
  today: time.Date,
  is_covered: Bool? = none,
) -> Cause? {
  proved require is_covered is none
    or is_covered == access.is_under_a_line(db, viewer, debt_id, today)

  if db.has_instructions(viewer.case_id, debt_id) { return :instructed }
  if is_covered else access.is_covered(db, viewer, debt_id, today) { :covered } else { none }
}

// Daily limits on what one user or case can make the server do.
import calls
import time
import ./rows { Allowance }
import ./state { State }

// All cases share the server's memory, and anyone can open one. This is about four changes a minute
// for a whole working day.
const daily_changes = 2_000

pub fn charge_for_change(edit db: State, user_id: Str, now: Moment) {
  if not spend(edit db, ("changes", user_id), daily_changes, now) {
    fail calls.invalid("You can make 2,000 changes a day. Try again tomorrow.")
  }
}

// For several changes that are saved together, so that the refusal can say how many would fit.
pub fn check_room_for_changes(db: State, user_id: Str, count: Int, now: Moment) {
  left = daily_changes - spent_today(db, ("changes", user_id), now)
  if count > left {
    fail calls.invalid(
      "You can make 2,000 changes a day. This would take {count}, and you have {left} left, so nothing was saved."
    )
  }
}

// Uses up one of the day's `limit`, or returns false if they've all gone.
pub fn spend(edit db: State, key: (Text, Text), limit: Int, now: Moment) -> Bool {
  spent = spent_today(db, key, now)
  if spent >= limit { return false }
  db.allowances.put(key, Allowance { day: time.date(now), used: spent + 1 })
  true
}

pub fn spent_today(db: State, key: (Text, Text), now: Moment) -> Int {
  if db.allowances.get(key) is some(saved) and saved.day == time.date(now) { saved.used } else { 0 }
}

// How much of an allowance has gone on the day of `now`.
pub spec fn used(db: State, key: (Text, Text), now: Moment) -> Int {
  if db.allowances.row(key) is some(saved) and saved.day == time.date(now) { saved.used } else { 0 }
}

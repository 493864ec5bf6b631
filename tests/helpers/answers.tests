// What a call to restore or merge comes to, for tests that compare or go on after a refusal.
import writeback { Reason, Refused }

pub fn refused(reason: Reason, path: Str) -> Refused { Refused { reason, path } }

// `saved` has the record as JSON.
pub type Answer = saved(Text) | refused(Refused)

pub fn answer_of(call: fn() -> Text fails Refused) -> Answer {
  :saved(call() catch refusal { return :refused(refusal) })
}

// Whether both are saved, whatever they hold, or both are refused in the same way.
pub fn have_one_verdict(first: Answer, second: Answer) -> Bool {
  first == second or first is :saved(_) and second is :saved(_)
}

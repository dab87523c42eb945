// What's been picked or filtered for. Only this file can change these vars, so claims about its two
// functions cover every change. Keep any other code out of it.

pub table Filter | label: Str {
  everything     | "Every breakfast"
  uncollected    | "Never collected"
}

// A picked breakfast takes over from the filter, which comes back when it's let go.
pub var picked: Size? = none
pub var filter = Filter.everything

pub fn set_picked(id: Size?) { @picked = id }
pub fn set_filter(wanted: Filter) { @filter = wanted }

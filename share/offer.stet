// An entry that would pass a ceiling is saved only on the terms that the page offered.
import ./hours { Hours, in_hours }

pub data WaitingRequest { at: Moment, hours: Hours }

// `fits` is logged, and the rest is held with the `request`, or with a new one. The `revision`
// shows a change that has been undone.
pub data Offer { fits: Hours, request: WaitingRequest?, revision: Text, unfunded: Hours }

pub fn Offer.still_stands(self, now: Offer) -> Bool {
  // Taking off unfunded time is the one step that has no bearing on an offer.
  now.fits == @fits
    and now.request == @request
    and (now.revision == @revision or now.unfunded < @unfunded)
}

// This is for an offer that no longer stands.
pub fn Offer.what_changed(self, now: Offer) -> Text {
  var news = ""
  if now.request != @request {
    if @request is some(ended) {
      news.add("The request for {in_hours(ended.hours)} has ended. ")
    }

    if now.request is some(made) {
      news.add("A request for {in_hours(made.hours)} has been made. ")
    }
  }

  if now.fits != @fits {
    news.add("Now {in_hours(now.fits)} fits under the ceiling, and not {in_hours(@fits)}. ")
  }

  if news.is_empty() {
    news = "A request has come and gone, or the hours have changed and changed back. "
  }

  "{news}Nothing was saved, so have another look."
}

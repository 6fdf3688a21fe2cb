// A change as it's shown to an analyst, and its ETag.
import codec
import format { Flat }
import json { Json }
import sha256
import time { Date }
import server/http
import ./ownership { Change, Terms }

pub data ChangeView is Json { id: Text, date: Date, terms: Flat<Terms> }

pub fn view(id: Str, change: Change) -> ChangeView {
  ChangeView { id, date: change.date, terms: Flat(change.terms) }
}

// An ETag is a hash of the change as it's shown, so nothing is saved for it.
pub fn version(id: Str, change: Change) -> http.Version {
  http.Version { tag: codec.hex(sha256.sha256(json.encode(view(id, change)))) }
}

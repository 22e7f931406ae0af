// Requests to replace an interpreter in a session.
import ./names { Name }

pub data Request { leaver: Name, since: Moment }

// What's kept for an appointment once someone has asked for relief from it.
pub data Relief {
  // In the order in which they were made.
  requests: List<Request> = [],
}

pub fn Relief.has_request(self, name: Name) -> Bool {
  claim result == is_requested(self, name)

  @requests.any(request => request.leaver == name)
}

pub fn Relief.without_request(self, name: Name) -> Relief {
  claim every other: Name {
    is_requested(result, other) == (other != name and is_requested(self, other))
  }

  Relief { ..self, requests: @requests.filter(request => request.leaver != name) }
}

// The rules are stated again below for the claims, and call none of the code above.

pub spec fn is_requested(asked: Relief, name: Name) -> Bool {
  any request in asked.requests { request.leaver == name }
}

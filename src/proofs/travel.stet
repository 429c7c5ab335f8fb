// All of the terms that the claims about a single tick use.
part of travel

pub spec fn stays_outside(path: Segment, obstacles: Obstacles) -> Bool {
  opaque
  obstacles.first_contact(path) is none or any aimed: Segment {
    obstacles.first_contact(aimed) is some(contact)
      and identical(path.from, aimed.from)
      and any fraction: F64 {
        identical(path.to, aimed.at(fraction)) and is_short_of(fraction, contact)
      }
  }
}

spec fn is_short_of(fraction: F64, contact: Contact) -> Bool {
  fraction == 0.0 or 0.0 <= fraction <= contact.fraction
}

pub spec fn is_open_space(obstacles: Obstacles) -> Bool {
  every path: Segment { obstacles.first_contact(path) is none }
}

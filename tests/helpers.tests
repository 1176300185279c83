import heard { Chaining, Contact, Tracker }

pub fn tracker_of(contacts: [Contact<Text>], chaining: Chaining) -> Tracker<Text> {
  var tracker = Tracker<Text>.new(chaining)
  for contact in contacts { tracker.add(contact) }
  tracker
}

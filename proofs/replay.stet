// Gives a list of events to a real tracker, and shows that its table was told just those. Only the
// law `add_in_two_orders` uses this.

part of heard

fn table_of<Member: Key + Ordered + Copy + Owned>(
  chaining: Chaining,
  events: [Event<Member>],
  time: Int,
) -> Table<Member> {
  claim if succeeds {
    result.time() == time and result.snapshot.history.chaining == chaining
  }

  claim if succeeds { result.given().holds_exactly(events) }

  var tracker = Tracker<Member>.new(chaining)
  for done, event in events {
    invariant tracker.fold.history.chaining == chaining
    invariant tracker.given().holds_exactly(events[..done])

    spec before = tracker.given()
    match event {
      :contact(contact) => {
        tracker.add(contact)
        proof adding_holds_one_more(before, tracker.given(), events[..done], contact)
      }
      :cleaning(member, at) => {
        tracker.clean(member, at)
        proof cleaning_holds_one_more(before, tracker.given(), events[..done], member, at)
      }
    }

    prove events[..done + 1] == events[..done] + [event]
  }

  tracker.table_at(time)
}

// Whether the members, legs and cleanings are those of the events, and no others.
spec fn Given.holds_exactly(self, events: [Event<Member>]) -> Bool {
  (every member in @numbering {
    any event in events {
      match event {
        :contact(contact) => member == contact.from or member == contact.to
        :cleaning(cleaned, _) => member == cleaned
      }
    }
  })
    and (every leg in @history.legs {
      any event in events {
        event is :contact(contact)
          and (@goes(leg, contact.from, contact.to, contact)
            or contact.is_mutual and @goes(leg, contact.to, contact.from, contact))
      }
    })
    and (every cleaning in @history.cleanings {
      any event in events {
        event is :cleaning(member, at) and @cleans(cleaning, member, at)
      }
    })
    and every event in events {
      match event {
        :contact(contact) => (any leg in @history.legs {
          @goes(leg, contact.from, contact.to, contact)
        })
          and (not contact.is_mutual
            or any leg in @history.legs { @goes(leg, contact.to, contact.from, contact) })
        :cleaning(member, at) => any cleaning in @history.cleanings {
          @cleans(cleaning, member, at)
        }
      }
    }
}

spec fn Given.cleans(self, cleaning: Cleaning, member: Member, at: Int) -> Bool {
  @numbering.position(member) == cleaning.member and cleaning.at == at
}

// Whether the leg goes from one member to the other, at the contact's times.
spec fn Given.goes(self, leg: Leg, from: Member, to: Member, contact: Contact<Member>) -> Bool {
  @numbering.position(from) == leg.sender
    and @numbering.position(to) == leg.receiver
    and leg.departs == contact.at
    and leg.arrives == contact.at + contact.transit
}

proof fn adding_holds_one_more<Member: Key + Ordered + Copy + Owned>(
  before: Given<Member>,
  after: Given<Member>,
  events: [Event<Member>],
  contact: Contact<Member>,
) {
  require before.holds_exactly(events)
  require after.has_recorded(contact, before), after.has_added([contact.from, contact.to], before)
  claim after.holds_exactly(events + [:contact(contact)])
}

proof fn cleaning_holds_one_more<Member: Key + Ordered + Copy + Owned>(
  before: Given<Member>,
  after: Given<Member>,
  events: [Event<Member>],
  member: Member,
  at: Int,
) {
  require before.holds_exactly(events)
  require after.has_recorded_cleaning(member, at, before), after.has_added([member], before)
  claim after.holds_exactly(events + [:cleaning(member, at)])
}

proof fn same_events_are_within<Member: Key + Ordered + Copy + Owned>(
  a: Table<Member>,
  b: Table<Member>,
  in_a: [Event<Member>],
  in_b: [Event<Member>],
) {
  require a.given().holds_exactly(in_a),
    b.given().holds_exactly(in_b),
    every event in in_a { in_b.has(event) }
  claim is_within(a, b)
}

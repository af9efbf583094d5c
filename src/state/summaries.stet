// Gathering all that a page or a mail needs to say where a request stands.
part of state

// The pauses that put the request's booking in doubt.
pub fn State.pauses_against(self, request: Request, facts: Facts) -> List<Pause> {
  claim every pause in result {
    request.booking is some(it)
      and @is_paused_by(pause.id, request.spot.surface, it.day)
      and it.yields_to(pause, facts)
  }

  booking = request.booking else return []
  @pauses_on(request.spot.surface, booking.day).filter(pause => booking.yields_to(pause, facts))
}

pub fn State.summary(self, id: Int, request: Request, today: Day) -> Summary {
  claim result.facts == @facts(request) and result.today == today
  claim result.id == id and result.spot == request.spot
  claim result.booking == request.booking and result.closing == request.closing
  claim result.pauses == @pauses_against(request, result.facts)

  claim every pause in result.pauses {
    request.booking is some(it)
      and @is_paused_by(pause.id, request.spot.surface, it.day)
      and it.yields_to(pause, result.facts)
  }

  facts = @facts(request)
  Summary {
    id,
    revision: request.history.size,
    spot: request.spot,
    facts,
    booking: request.booking,
    pauses: @pauses_against(request, facts),
    closing: request.closing,
    today,
  }
}

// No pause is overlooked for a booking that shows as firm.
pub proof fn firm_bookings_avoid_pauses(db: State, id: Int, request: Request, today: Day) {
  claim if db.summary(id, request, today) returns shown {
    if shown.stage() returns stage {
      every pause_id: Int {
        if stage is :booked
            and request.booking is some(it)
            and db.is_paused_by(pause_id, request.spot.surface, it.day) {
          request.is_hazardous or (it.day == it.basis.deadline() and it.known_pauses.has(pause_id))
        }
      }
    }
  }
}

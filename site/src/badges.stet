// The badges that say where a request stands.
import icons { Icon }
import ../../share/progress { Stage, Summary }

table tone(stage: Stage) -> Literal {
  :ready                             => "primary"
  :held or :settling                 => "held"
  :booked or :restored               => "success"
  :declined or :withdrawn or :merged => "neutral"
  :to_confirm or :date_passed        => "warning"
}

pub view Badges(request: Summary) {
  <span class="badges">
    <span class="badge {tone(request.stage())}">{request.stage().label}</span>
    if request.facts.is_hazardous and request.closing is none {
      <span class="badge danger"><Icon name={icons.triangle_alert}/>"Hazard"</span>
    }
    if request.is_overdue() { <span class="badge danger">"Overdue"</span> }
  </span>
}

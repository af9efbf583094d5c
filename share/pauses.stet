// Days when the crews can't repair some surfaces, as in a frost or over a holiday.
import ./days { Day }
import ./places { Surface }

// It includes its first and last days. Residents read `reason`, and no `id` is ever used again.
pub data Pause { key id: Int, first: Day, last: Day, surfaces: List<Surface>, reason: Text }

pub fn Pause.has_day(self, day: Day) -> Bool { @first <= day <= @last }

pub fn Pause.stops(self, surface: Surface, day: Day) -> Bool {
  @has_day(day) and @surfaces.has(surface)
}

pub fn Pause.surface_names(self) -> Text { @surfaces.map(it => "{it.label}s").join(", ") }

// Decides whether a grant fits among those that a badge holds for one zone.
import sql { Row }
import ./dates { Period }

pub data Held is Row { id: Int, schedule: Text?, period: Period }

pub fn overlaps_any(held: [Held], schedule: Text?, period: Period) -> Bool {
  held.any(other => other.schedule == schedule and other.period.overlaps(period))
}

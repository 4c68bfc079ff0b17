// Which pit a load's distance is paid from.
import json { Json }
import sql { Row }
import time { Date }
import ./units { Metres }

// The pit's track is `track_m` long, and meets the road at `chainage_m`.
pub data Pit is Json, Row {
  id: Int,
  name: Text,
  chainage_m: Metres,
  track_m: Metres,
  approved_from: Date?,
}

// All that the director has made: the service, and the keys that she has picked for it.
import json { Json }
import ./example { example_service }
import ./picks { Picks }
import ./service { Service }
import ./voices { fresh_service }

pub data Work { service: Service, picks: Picks }

pub Work is Json { is_saved = true }

// Picks aside, it's just what Start over gives.
pub fn Work.is_untouched(self) -> Bool {
  @service == example_service or @service == fresh_service()
}

// A piece that was removed may have left a pick behind, which is no part of her work.
pub fn work_of(service: Service, picks: Picks) -> Work {
  claim identical(result.service, service)
  claim every id: Int {
    result.picks.of(id) == (if service.piece(id) is none { none } else { picks.of(id) })
  }

  var kept = copy picks
  kept.shifts.retain((id, _) => service.piece(id) is not none)
  Work { service, picks: kept }
}

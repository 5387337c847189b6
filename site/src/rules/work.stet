// All that the director has made: the service, and the keys that she has picked for it.
import ./picks { Picks }
import ./service { Service }

pub data Work { service: Service, picks: Picks }

// A piece that was removed may have left a pick behind, which is no part of her work.
pub fn work_of(service: Service, picks: Picks) -> Work {
  claim identical(result.service, service)
  claim every id: Int {
    result.picks.of(id) == (if service.piece(id) is none { none } else { picks.of(id) })
  }

  var kept = copy picks
  kept.shifts.retain((id, _) => service.piece(id) is not none)
  Work { service, picks: kept }
}

// Decides what becomes of a JOIN. It only looks, and never waits.
import server/config
import ./barrier { Station }
import ./changeover { Name }
import ./floor
import ./ledger { Outcome }
import ./plan { Plan }

pub type Admission =
  | let_in(Plan?)  // The station may take its seat, and this is the changeover's open plan.
  | over(Outcome)
  | unplanned
  | full

pub fn decide(name: Name, station: Station, is_planned_only: Bool) -> Admission {
  // It's let in only if the changeover has no outcome, and with the plan that's on disk. With
  // --planned-only there has to be one, so no barrier starts without it.
  claim if result is :let_in(plan) {
    (last ledger.find(name) returned none)
      and (last ledger.find_plan(name) returned plan)
      and (plan is not none or not is_planned_only)
  }

  // The only outcome that it's told of is the one that's on disk for its changeover.
  claim if result is :over(outcome) { last ledger.find(name) returned some(outcome) }

  // Only that option refuses a station, and never one that has a plan or an outcome to learn of.
  // An outcome that's saved between the two lookups can't hide behind the plan that it closed.
  claim if result is :unplanned {
    is_planned_only
      and (last ledger.find(name) returned none)
      and (last ledger.find_plan(name) returned none)
      and after ledger.find_plan(_) returned _ { ledger.find(name) returned none }
  }

  // Full memory never leaves an old connection speaking for the station.
  claim if result is :full {
    last floor.find(name) returned found and found?.seat(station) is none
  }

  open_plan = ledger.find_plan(name)
  if ledger.find(name) is some(outcome) { return :over(outcome) }

  // A plan stays open until its changeover has an outcome, so this needn't be checked again.
  if is_planned_only and open_plan is none { return :unplanned }

  // Outcomes are kept forever. Once they fill the memory, the old ones can still be asked for, and
  // a station can still take its own place, which adds nothing.
  if floor.find(name)?.seat(station) is none and not config.has_memory_for_growth() { return :full }

  :let_in(open_plan)
}

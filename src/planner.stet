// Carries out an operator's order: saves it, and then brings the changeover's barrier into line.
//
// The barrier isn't held up meanwhile. If its round is decided while the order is being saved, the
// store refuses that commit, and if the order isn't saved, the round never notices it.
import error
import server/config
import server/listener
import ./changeover { Name }
import ./changeover_log
import ./floor
import ./ledger { Answer, Memory, Order }
import ./saver

pub fn carry_out(name: Name, order: Order) -> Answer {
  // A barrier is forgotten, or given a plan, only by what's on disk for its own changeover.
  claim before floor.cancel(cancelled) {
    cancelled == name and last ledger.find(name) returned some(:cancelled(_))
  }

  claim before floor.replan(planned, plan) {
    planned == name and last ledger.find_plan(name) returned some(plan)
  }

  wait_for_outcome(name)
  answer = save_and_answer(name, order)

  // Once the operator has its answer, the stations and the status agree with it.
  wait_for_outcome(name)
  if ledger.find_plan(name) is some(plan) { floor.replan(name, plan) }
  if ledger.find(name) is some(:cancelled(_)) { floor.cancel(name) }
  answer
}

fn save_and_answer(name: Name, order: Order) -> Answer {
  // The answer is the store's own, or else what's on disk once the save can't still take effect.
  claim if succeeds {
    (last saver.save_order(name, order, _) returned ruled and ruled.answer == result)
      or (last ledger.answer_from_disk(name, order, _) returned result)
  }

  claim before ledger.answer_from_disk(_, _, _) {
    saver.settle returned _
      or any saver.save_order(_, _, _) failed error.Error(e) { e.had_no_effect() }
  }

  memory: Memory = if config.has_memory_for_growth() { :has_room } else { :full }
  ruling = saver.save_order(name, order, memory) catch e {
    changeover_log.order_failed(name, e)
    if not e.had_no_effect() and not saver.wait_until_settled() { fail listener.EndReason.draining }
    return ledger.answer_from_disk(name, order, memory)
  }

  if order is :cancel and ruling.made_change { changeover_log.cancelled(name) }
  ruling.answer
}

fn wait_for_outcome(name: Name) {
  is_over = floor.changes_to(name).wait_until(() => floor.find(name)?.phase != :decided)
  if not is_over { fail listener.EndReason.draining }
}

// What an officer writes to his general, and when he thinks it worth a rider.
pub module

import ./chart { Chart, Sighting, is_as_fresh }
import ./decisions { Reason }
import ./editions { Edition }
import ./outlook { Outlook }
import ./units { BrigadeId, Minute }

// `obeying` is the serial of the order that he has, and `in_sight` the enemies that he can see.
pub data Report { own: Sighting, reason: Reason, obeying: Size?, in_sight: List<BrigadeId> }

pub fn Report.written(self) -> Minute { @own.seen }

pub fn Report.wants_orders(self) -> Bool { @reason is :withdrawn(_) | :rallied | :missed(_) }

// A rider who carried an order comes back with a receipt, or without having found the brigade.
pub type Letter = report(Report) | receipt(serial: Size, Report) | not_found(serial: Size)

pub fn Letter.enclosed(self) -> Report? {
  match self {
    :report(report) | :receipt(_, report) => report
    :not_found(_) => none
  }
}

// Whether this shows that an order reached its officer. That he has a later one shows nothing.
pub fn Letter.confirms(self, serial: Size) -> Bool {
  match self {
    :report(report) => report.obeying == serial
    :receipt(carried, report) => carried == serial or report.obeying == serial
    :not_found(_) => false
  }
}

// An officer's clerk keeps the chart that goes with each report. The officer doesn't decide by it.
pub type Clerk {
  pub readonly chart: Chart = Chart.new(),
  last_sent: Report? = none,
  edition: Edition,
}
  // He forgets no news, and never swaps it for older.
  claim every method { is_as_fresh(@chart, old @chart) }

// He writes no sooner than the first, unless his men break, and no later than the second.
const least_minutes_apart = 15
const most_minutes_apart = 60

pub fn Clerk.new(edition: Edition = editions.latest) -> Clerk { Clerk { edition } }

pub fn Clerk.record(edit self, outlook: Outlook) {
  @chart.note(outlook.own)
  for other in outlook.others { @chart.note(other) }
}

pub fn Clerk.mark_sent(edit self, report: Report) { @last_sent = report }

pub fn Clerk.is_worth_sending(self, report: Report) -> Bool {
  // He never goes on wanting orders for more than 15 minutes after a letter that didn't say so.
  claim if @edition.has(:calls_for_orders_are_prompt)
      and @last_sent is some(sent)
      and sent.own.condition is not :shattered
      and is_call_due(report, sent) {
    result
  }

  last = @last_sent else return report.written() >= most_minutes_apart
  if last.own.condition.can_fight and not report.own.condition.can_fight { return true }
  if last.own.condition is :shattered { return false }

  waited = report.written() - last.written()
  is_new_call = report.wants_orders() and not last.wants_orders()
  has_news = topic(report.reason) != topic(last.reason)
    or (is_new_call and @edition.has(:calls_for_orders_are_prompt))
    or report.in_sight.any(enemy => not last.in_sight.has(enemy))
  waited >= if has_news { least_minutes_apart } else { most_minutes_apart }
}

spec fn is_call_due(report: Report, sent: Report) -> Bool {
  report.reason is :withdrawn(_) | :rallied | :missed(_)
    and sent.reason is not :withdrawn(_) | :rallied | :missed(_)
    and report.own.seen - sent.own.seen >= 15
}

// A change of reason within one topic isn't news, unless he has come to want orders.
pub type Topic = at_rest | on_the_move | in_action | stalled | in_retreat | broken

pub table topic(reason: Reason) -> Topic {
  :awaiting_orders or :holding(_) or :returning(_) or :withdrawn(_) or :rallied => :at_rest
  :waiting(_, _)                                => :at_rest
  :marching(_) or :advancing(_) or :pursuing(_) => :on_the_move
  :assaulting(_) or :seizing_chance(_) or :defending(_) => :in_action
  :balking(_) or :halted_by(_) or :baffled_by(_) or :missed(_) => :stalled
  :withdrawing(_, _)                            => :in_retreat
  :fleeing                                      => :broken
}

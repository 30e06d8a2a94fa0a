// Claims about several calls in a row. Each tells a story that would hurt an owner if it ended
// another way, and proves its ending for every plan, date and time. Nothing calls these.

import ./core/car { Car, HealthReport }
import ./core/plan { Plan }

// A car that spoke once is no success, if the plan asks for more than one report can cover. That
// holds whatever the report's date, and however often and whenever it's delivered.
pub fn speaks_once(
  plan: Plan,
  installed_at: Moment,
  report: HealthReport,
  arrivals: [Moment],
  now: Moment,
) -> Bool {
  require plan.observation > plan.max_silence > 0s
  claim result

  var car = Car.new(0)
  car.offer(0)
  car.report_install(1, :installed, installed_at)
  for arrival in arrivals { _ = car.report_health(report, plan, arrival) }
  car.standing(plan, now) != :healthy
}

// A car that reports on time does succeed, so caution alone doesn't meet the other claims.
pub fn reports_on_time(plan: Plan, installed_at: Moment, first: Moment, second: Moment) -> Bool {
  require installed_at < first < second
  require first - installed_at <= plan.max_silence and second - first <= plan.max_silence
  require second - installed_at >= plan.observation
  claim result

  var car = Car.new(0)
  car.offer(0)
  car.report_install(1, :installed, installed_at)
  _ = car.report_health(healthy_at(first), plan, first)
  _ = car.report_health(healthy_at(second), plan, second)
  car.standing(plan, second) == :healthy
}

fn healthy_at(taken_at: Moment) -> HealthReport {
  HealthReport { taken_at, runs_update: true, health: :healthy }
}

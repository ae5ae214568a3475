// Carries out a robot's turn, by making the moves that robot.stet chooses.
part of workshop

// The robot chose this move, from a view that was made for that seat.
spec fn is_robots_job(seat: Seat, job: Job) -> Bool {
  any robot.job(view) returned chosen { view.viewer == seat and chosen == job }
}

spec fn is_robots_trade(seat: Seat, trade: Trade) -> Bool {
  any robot.sales(view) returned chosen { view.viewer == seat and chosen.has(trade) }
    or any robot.purchases(view) returned chosen {
      view.viewer == seat and any offer in chosen { trade == :buy(offer.code) }
    }
}

fn Workshop.play_for_robot(edit self, edit mail: Mail, seat: Seat) {
  proved require @seats.has_robot_in(seat)

  // It sees only its own seat's view, and the only moves that are made are those that it chooses.
  claim before Game.view(_, viewer) { viewer == seat }
  claim before robot.purchases(view) { last Game.view returned view }
  claim before robot.job(view) { last Game.view returned view }
  claim before robot.sales(view) { last Game.view returned view }
  claim before Game.work(_, mover, job) { mover == seat and is_robots_job(seat, job) }
  claim before Game.trade(_, mover, trade) { mover == seat and is_robots_trade(seat, trade) }

  purchases = robot.purchases(@playing().view(seat))
  for offer in purchases {
    @report(edit mail, [@playing().trade(seat, :buy(offer.code))])
  }

  job = robot.job(@playing().view(seat))
  @report(edit mail, @playing().work(seat, job))
  if @playing().is_over() { return }

  sales = robot.sales(@playing().view(seat))
  for trade in sales { @report(edit mail, [@playing().trade(seat, trade)]) }
}

import ./sample
import ./schedule { ShootDay }
import ./ticks { tick }

// All that a day's setups have, but for their places in the schedule.
fn setups_of(day: DayPlan) -> List<(Size, Look, Setup?)> {
  day.to_shoot().map(sheet => (sheet.at, sheet.look, sheet.setup))
}

test "a day's setups are as if its shot scenes weren't in it" (shot: List<u8>) {
  var ticked = sample.book()
  for n in shot { tick(edit ticked, Int(n) % 9 + 1, true) }
  for index, whole in ticked.days {
    left = whole.scenes.filter(id => not shot.any(n => Int(n) % 9 + 1 == id))
    var plain = sample.book()
    rest = plain.order.filter(id => not left.has(id))
    plain.film_in([ShootDay { name: "", scenes: left }, ShootDay { name: "", scenes: rest }])
    expect setups_of(plan(ticked)[index])
      == if left.is_empty() { [] } else { setups_of(plan(plain)[0]) }
  }
}

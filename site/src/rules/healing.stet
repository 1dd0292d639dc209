// How a wound heals, or mud dries, as story days pass.
import json { Json }

pub const max_stage_days = 99

pub type StageDays = Int where 1 <= it <= max_stage_days, "A stage lasts from 1 to 99 days."
pub type Stage = first | second | third | last

// How long each stage lasts. The last one has no end, and may be that there's nothing left to see.
pub data Healing { first: StageDays, second: StageDays, third: StageDays, leaves_mark: Bool }

pub Stage is Json
pub Healing is Json

// The stage that shows `age` story days after a block began, or none once it has healed away.
pub fn Healing.stage_at(self, age: Int) -> Stage? {
  claim (result == some(:first)) == (age < @first)
  claim (result == some(:second)) == (0 <= age - @first < @second)
  claim (result == some(:third)) == (0 <= age - @first - @second < @third)
  claim (result is none) == (not @leaves_mark and age >= @first + @second + @third)

  if age < @begins(:second) { return :first }
  if age < @begins(:third) { return :second }
  if age < @begins(:last) { return :third }
  if @leaves_mark { :last } else { none }
}

// How many days after a block begins it reaches a stage.
pub fn Healing.begins(self, stage: Stage) -> Int {
  match stage {
    :first => 0
    :second => @first
    :third => @first + @second
    :last => @first + @second + @third
  }
}

pub fn Stage.at_least(self, other: Stage) -> Stage {
  if Int(self) < Int(other) { other } else { self }
}

// A wound never gets fresher as days pass, and one that has gone doesn't come back.
pub proof fn never_runs_backward(healing: Healing, age: Int, later_age: Int) {
  require age <= later_age
  claim if healing.stage_at(later_age) is some(later) {
    healing.stage_at(age) is some(stage) and Int(stage) <= Int(later)
  }
}

test "each stage lasts for its own number of days" {
  cut = Healing { first: 1, second: 2, third: 3, leaves_mark: true }
  expect [0, 1, 2, 3, 5, 6, 900].map(age => cut.stage_at(age) else panic("it leaves a mark"))
    == [:first, :second, :second, :third, :third, :last, :last]
}

test "a wound that leaves no mark is gone after its third stage" {
  bruise = Healing { first: 1, second: 2, third: 3, leaves_mark: false }
  expect bruise.stage_at(5) == some(:third)
  expect bruise.stage_at(6) is none
}

import ./chiller { Power }
import ./helpers { curved, plain, sloped }
import ./week { Load }

// B is at its best at 300 kW, so stage 1 is wasteful around 600 kW, far from any step or limit.
fn plant_with_sweet_spot(power_at_best: Power) -> Plant {
  var plant = Plant {}
  plant.lineup.add(sloped("A", 100, 1000, 50, 500))
  plant.lineup.add(curved("B", [(100, 60), (300, power_at_best), (1000, 500)]))
  plant
}

fn Study.verdict_at(self, load: Int) -> survey.Verdict {
  @bands.first_where(band => band.has(load))?.verdict else panic("{load} is in no band")
}

test "one hour far beyond the plant doesn't hide a band of waste" {
  var plant = plant_with_sweet_spot(134)
  expect plant.study().verdict_at(600) == :wasteful(1, 2)
  plant.loads[0] = 1_000_000
  expect plant.study().verdict_at(600) == :wasteful(1, 2)
}

test "a wasteful hour isn't listed as steady, however thin its band" {
  var plant = plant_with_sweet_spot(135.7)
  plant.lineup.add(plain("C", 1000, 5000))
  plant.loads[0] = 600
  study = plant.study()
  expect study.hours[0].condition == :wasteful(2)
  expect study.verdict_at(600) == :wasteful(1, 2)
}

// A machine of 20 to 600 kW, which draws less than usual at one output in between.
data Dip { best: BestOutput, saving: SavingPercent }
type BestOutput = Int where 20 < it < 600
type SavingPercent = Int where 0 <= it <= 60

fn Dip.chiller(self) -> chiller.Chiller {
  curved("M", [(20, 4), (@best, Power.units(@best * (100 - @saving) / 50)), (600, 120)])
}

test "up to 2,000 kW of plant, every load is marked truly, whatever the week holds" (
  dips: [Dip; 3],
  tuning: Tuning,
  below_limit: Load,
) {
  var plant = Plant { tuning }
  for dip in dips { plant.lineup.add(dip.chiller()) }
  plant.loads[0] = chiller.max_kw - below_limit
  study = plant.study()
  for load in 1..=study.ladder.capacity() {
    expect study.verdict_at(load) == survey.judge(study.ladder, load)
  }
}

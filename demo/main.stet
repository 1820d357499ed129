// A bakery asks four questions about how high its loaves rise, in centimeters.

import groupmeans

type Flour = usual | cheap | rye

// Loaves from one day share their weather and their oven, so the day is a pairing key.
data Loaf { day: Int, flour: Flour, height: F64? }

fn bake(flour: Flour, heights: [F64?]) -> List<Loaf> {
  List.filled_by(heights.size, day => Loaf { day, flour, height: heights[day] })
}

fn main() {
  loaves = bake(:usual, [11.2, 12.4, 10.1, 11.9, 12.8, 10.6, 11.5])
    + bake(:cheap, [11.0, 12.5, 10.0, none, 12.6, 10.7, 11.3])

  Console.print("Is the cheap flour as good as the usual one, to within half a centimeter?")
  by_day = groupmeans.paired(
    loaves,
    loaf => loaf.height,
    loaf => loaf.flour,
    loaf => loaf.day,
    Flour.cheap,
    Flour.usual,
    margin: 0.5,
  )
  Console.print("{by_day}")
  for item in by_day.excluded {
    loaf = loaves[item.index]
    Console.print("Left out the {loaf.flour} loaf of day {loaf.day}: {item.reason.description}.")
  }

  Console.print("\nCould we have told if we hadn't written down the days?")
  overall = groupmeans.unpaired(
    loaves,
    loaf => loaf.height,
    loaf => loaf.flour,
    Flour.cheap,
    Flour.usual,
    margin: 0.5,
  )
  Console.print("{overall}")

  Console.print("\nAmong loaves from separate batches, does the flour matter at all?")
  batches = bake(:usual, [11.4, 12.1, 10.8, 11.7, 12.2])
    + bake(:cheap, [11.6, 10.9, 12.0, 11.1, 11.8])
    + bake(:rye, [8.9, 9.6, 8.4, 9.9, 9.1])
  report = groupmeans.anova(batches, loaf => loaf.height, loaf => loaf.flour)
  Console.print("{report}")
  if report.outcome is :tested(analysis) {
    for pair in analysis.pairs() { Console.print("{pair.verdict}: {pair.difference_text()}") }
  }

  Console.print("\nAnd if we bake with all three flours on each day?")
  daily = loaves + bake(:rye, [9.1, 10.0, 8.3, 9.5, 10.6, 8.2, 9.4])
  all_by_day = groupmeans.repeated(daily, loaf => loaf.height, loaf => loaf.flour, loaf => loaf.day)
  Console.print("{all_by_day}")
}

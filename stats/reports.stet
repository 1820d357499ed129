// What every test returns: what became of the records, and what was found.

import ./explanations { Explanation }
import ./screening { Exclusion, Fate, Reason, count_used, exclusions }

pub type Outcome<Finding: Owned> = tested(Finding) | untestable(Explanation)

pub data Report<Finding: Owned> {
  // How many records passed screening, even if they then turned out to be untestable.
  used: Size,

  // All the other records, in their order.
  excluded: List<Exclusion>,
  outcome: Outcome<Finding>,
}

pub fn report<Finding: Owned>(fates: [Fate], take outcome: Outcome<Finding>) -> Report<Finding> {
  claim every at, fate in fates { result.lists(at, fate.reason()) }

  Report { used: count_used(fates), excluded: exclusions(fates), outcome }
}

// Whether each of `count` records is either counted as used or listed once as excluded.
pub spec fn Report.accounts_for(self, count: Int) -> Bool {
  @used + @excluded.size == count
    and (every item in @excluded { item.index < count })
    and (every i in 1..@excluded.size { @excluded[i - 1].index < @excluded[i].index })
}

// Whether the record at `index` is listed as excluded for `reason`, or isn't listed if that's none.
pub spec fn Report.lists(self, index: Int, reason: Reason?) -> Bool {
  (every item in @excluded { item.index != index or reason == item.reason })
    and (reason is none or any item in @excluded { item.index == index })
}

pub Report<Finding: Owned + Shown> is Shown {
  fn text(self) -> Text {
    var text = match @outcome {
      :tested(found) => "{found}"
      :untestable(why) => "No verdict: {why}"
    }

    text.add(
      "\n  {@used.with_noun("record", "records")} used, {@excluded.size.with_commas()} excluded"
    )
    for reason in Reason.all {
      count = @excluded.count(item => item.reason == reason)
      if count > 0 {
        text.add("\n    {count.with_commas()} because {reason.description}")
      }
    }

    text
  }
}

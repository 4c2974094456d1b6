// How many multiplications each search may do before it's cut short. They're counts and not times,
// so that the same room always gets the same levels.
part of dimming

// This much takes about half a minute.
const usual_max_work = 12_000_000_000

data Budget {
  joint: Size,
  walkways: Size,
  essentials: Size,
  minimums: Size,
  brightening: Size,
  saving: Size,
}

fn Budget.new(max_work: Size) -> Budget {
  Budget {
    // One search that weighs every label and work at once settles the most, so it gets it all.
    joint: max_work,

    // This is for each of the walkways' three searches. There are few of them to choose among.
    walkways: max_work / 8,

    // Essential light matters most to the labels and works. Their minimums come after it and get
    // half, which keeps a show of 40 drawings within a minute if it can all have that light.
    essentials: max_work,
    minimums: max_work / 2,

    // The last two searches matter less, and soon get close to their best. Only lumens depend on
    // the very last.
    brightening: max_work / 8,
    saving: max_work / 16,
  }
}

// Works that get a second search start from the first one's levels and have no labels to weigh, so
// they need just a part of its work.
fn second_try_work(max_work: Size) -> Size { max_work / 4 }

// The trees' diaries, as someone would keep them by watching the savanna. The scribe forgets
// nothing, goes by the savanna's clock, and takes no tree's number or puff's label on trust.
import random
import ./diary { Cut }
import ./helpers { tree_at }
import ./kin { Kin }
import ./plain { Spot }
import ./savanna { Savanna }
import ./tree { Tree }

// A tree is known by where and when it came up.
data Name { place: Spot, sprouted: Int }
data Bite { kin: Kin, tick: Int, leaves: Int }
data Label { sender: Name, biter: Kin? }
data Visit { label: Label, tick: Int }

type Page {
  number: Int,
  bites: List<Bite> = [],
  cuts: List<Cut> = [],
  visits: List<Visit> = [],
  warnings: List<Visit> = [],
}

// `labels` are by the puff's number.
type Scribe { pages: Map<Name, Page> = Map(), labels: Map<Int, Label> = Map() }

fn name_of(tree: Tree, savanna: Savanna) -> Name {
  Name { place: tree.place, sprouted: savanna.ticks - tree.age }
}

fn Scribe.watch(edit self, edit savanna: Savanna, seconds: Int) {
  for _ in 0..seconds * 10 {
    before = copy savanna
    savanna.tick()
    for tree in before.woodland.trees {
      _ = @pages.get_or_insert(name_of(tree, before), Page { number: tree.number })
    }

    @label_puffs(before, savanna)
    @watch_air(savanna)
    @watch_herd(before, savanna)
  }

  @check(savanna)
}

fn Scribe.label_puffs(edit self, before: Savanna, after: Savanna) {
  for puff in after.woodland.air.puffs {
    if puff.age > 0 { continue }
    sender = name_of(tree_at(before, puff.source), before)
    recent = @pages[sender].bites.filter(bite => after.ticks - bite.tick <= 20)
    biter = recent.max_by(bite => (bite.tick, -bite.kin.height))?.kin
    @labels[puff.number] = Label { sender, biter }
  }
}

fn Scribe.watch_air(edit self, savanna: Savanna) {
  for tree in savanna.woodland.trees {
    if tree.age == 0 or tree.age >= tree.lifespan { continue }
    edit page = @pages[name_of(tree, savanna)]
    for puff in savanna.woodland.air.puffs {
      square = (puff.place.x - tree.place.x).pow(2) + (puff.place.y - tree.place.y).pow(2)
      if puff.source == tree.place or puff.age >= 110 { continue }
      if square > (170 + puff.age * 5 / 2).pow(2) { continue }
      visit = Visit { label: @labels[puff.number], tick: savanna.ticks }
      earlier = page.visits.last_where(
        other => other.label.sender == visit.label.sender
          and (other.label.biter is none) == (visit.label.biter is none)
      )
      if (earlier?.tick else -1000) < visit.tick - 100 { page.warnings.push(visit) }
      page.visits.push(visit)
    }
  }
}

fn Scribe.watch_herd(edit self, before: Savanna, after: Savanna) {
  for k, was in before.herd {
    leaves = after.herd[k].swallowed - was.swallowed
    if leaves == 0 { continue }
    :browsing(berth, _, _) = was.activity else panic("it ate without browsing")
    (unbitten, tree) = (tree_at(before, berth.tree), tree_at(after, berth.tree))
    edit page = @pages[name_of(tree, after)]
    page.bites.push(Bite { kin: was.kin, tick: after.ticks, leaves })
    for index, twig in tree.crown.twigs {
      is_its_own = Int(twig.wild_offset) * berth.side.sign() >= 0
        and was.kin.height * 72 / 100 <= twig.height <= was.kin.height
      if is_its_own and twig.nips > unbitten.crown.twigs[index].nips {
        page.cuts.push(Cut { kin: was.kin, twig: index, nip: twig.nips })
      }
    }
  }
}

fn Page.eaten_by(self, kin: Kin) -> Int {
  @bites.filter(bite => bite.kin == kin).sum(bite => bite.leaves)
}

fn Scribe.check(self, savanna: Savanna) {
  var gone = copy @pages
  expect Set.of(@pages.values().map(page => page.number)).size == @pages.size
  for tree in savanna.woodland.trees {
    name = name_of(tree, savanna)
    page = gone.swap_remove(name) else Page { number: tree.number }
    expect Kin.all.all(kin => tree.diary.leaves.eaten_by(kin) == page.eaten_by(kin))
    expect tree.diary.cuts == page.cuts
    expect tree.diary.warnings.map(
      warning => (warning.sender, warning.source, warning.biter, name.sprouted + warning.age)
    )
      == page.warnings.map(visit => {
        sender = visit.label.sender
        (@pages[sender].number, sender.place, visit.label.biter, visit.tick)
      })
  }

  for kin in Kin.all {
    expect savanna.woodland.gone.eaten_by(kin) == gone.values().sum(page => page.eaten_by(kin))
  }
}

test "the diaries say what a scribe saw, while trees are planted, tickled, eaten and lost" {
  set_time_limit(5m)
  seed: u32 = each(1, 2, 3)
  var savanna = Savanna.new(seed), scribe = Scribe {}, rng = random.new(seed)
  while savanna.ticks < 25 * 600 {
    trees = savanna.woodland.trees.map(tree => tree.place)
    match rng.below(20) {
      0 => _ = savanna.plant_grove(savanna.somewhere())
      1..=3 => savanna.turn_wind(rng.float() * 6.3, rng.float())
      else => savanna.tickle(trees[rng.below(trees.size)])
    }

    scribe.watch(edit savanna, rng.between(1, 12))
  }

  warnings = scribe.pages.values().flat_map(page => page.warnings)
  expect savanna.woodland.gone.total() > 0
  expect 100 < warnings.count(visit => visit.label.biter is none) < warnings.size - 100
}

import ./floor/edits { Edit }
import ./floor/grid { place }
import ./helpers { KeyForm, design_after, figures_of, key_in, made_up, poured_at }
import ./rules/plan { Booth, Step }

// A test that calls this is run with each form of key.
fn notebook_of(trials: [Trial], unreadable: [Text] = []) -> Notebook {
  form = each(KeyForm.all)
  Notebook(Map.of(trials, trial => (key_in(form, trial), trial)), unreadable, 0)
}

fn Notebook.numbers(self) -> List<Size> { @trials().map(trial => trial.number) }

test "the newest trial is first, however they were saved" {
  notebook = notebook_of([poured_at(9), poured_at(10), poured_at(2)])
  expect notebook.numbers() == [10, 9, 2] and notebook.highest_number == 10
  expect notebook_of([]).highest_number == 0
}

test "a design is known only in the lesson that it was tried in" {
  (notebook, design) = (notebook_of([poured_at(3), poured_at(4)]), poured_at(3).design)
  expect notebook.look_up(:there_and_back, design) == some(3)
  expect notebook.look_up(:empty_floor, design) is none
}

fn is_known(tried: [Edit], asked: [Edit]) -> Bool {
  notebook =
    notebook_of([made_up(1, :there_and_back, design_after(Lesson.there_and_back.design(), tried))])
  notebook.look_up(:there_and_back, design_after(Lesson.there_and_back.design(), asked)) is not none
}

test "any change that shows makes it another design" {
  change = each(
    Edit.pour(99),
    Edit.prefer(0, :barest),
    Edit.set_cleaning(1, 1),
    Edit.set_work(3, 21),
    Edit.nudge(:booth(1), :east),
    Edit.nudge(:hopper, :north),
    Edit.turn(:crate),
    Edit.add_booth(:sander),
    Edit.remove_step(2),
  )
  expect is_known([change], [change]) and not is_known([], [change])
}

test "a booth's own order counts only as it's listed" {
  expect not is_known([:order_visits(0, [0, 3])], [:order_visits(0, [3, 0])])
  expect is_known([:prefer(0, :own_order)], [:order_visits(0, [0, 3])])
  expect is_known([], [:order_visits(0, [3, 0]), :prefer(0, :nearest_finished)])
  expect is_known([], [:remove_step(0), :divert(0, 0), :set_work(0, 2)])
}

test "designs that look alike have the same figures, even where two turns are tied" {
  set_time_limit(2m)
  var design =
    design_after(Lesson.fair_shares.design(), [:prefer(1, :own_order), :prefer(2, :own_order)])
  for k, turn in [4, 9, 7, 2, 7, 9, 1, 0] { design.plan.steps[k].turn = turn }
  twin = Design { ..design, plan: design.plan.as_shown() }
  expect twin != design and twin.looks_like(design) and figures_of(twin) == figures_of(design)
}

test "a design with no route is refused, and so is a 21st, but not one of the 20" {
  trials = List.filled_by(20, k => poured_at(k + 1))
  (full, fresh) = (notebook_of(trials), poured_at(21).design)
  expect full.look_up(:empty_floor, Lesson.empty_floor.design()) fails Refusal.no_route
  expect full.look_up(:there_and_back, fresh) fails Refusal.full
  expect full.look_up(:there_and_back, trials[6].design) == some(7)
  expect notebook_of(trials[1..], unreadable: ["1"]).look_up(:there_and_back, fresh) is none
}

fn damaged(harm: Int) -> Trial {
  var design = Lesson.there_and_back.design()
  match harm {
    0 => design.plan.steps.clear()
    1 => design.places[1] = design.places[0]
    2 => design.crate = place(50, 11)
    3 => design.hopper = place(Int.max_value(), 0)
    4 => design.places[0] = place(9, Int.min_value())
    5 => design.plan.steps += List.filled(6, Step { booth: 1, work: 1 })
    6 => {
      design.plan.booths[1] = Booth { kind: :paint }
      design.plan.steps = List.filled_by(8, k => Step { booth: k % 2, work: 1 })
    }
    else => panic("there's no such harm")
  }

  made_up(5, :there_and_back, design)
}

test "a trial whose design breaks the floor's limits is left out, and keeps its number" {
  (form, spoiled) = (each(KeyForm.all), damaged(each(0..7)))
  saved = Map.of([poured_at(1), spoiled, poured_at(3)], trial => (key_in(form, trial), trial))
  notebook = Notebook(saved, [], 0)
  expect notebook.numbers() == [3, 1] and notebook.highest_number == 5
  expect notebook.left_out == [key_in(form, spoiled)]
}

test "a trial whose number isn't its bare key is left out, so that no two share one" {
  saved = Map.of([1, 2], key => ("{key}", poured_at(1)))
  notebook = Notebook(saved, ["7", "-3", "scrap"], 0)
  expect notebook.numbers() == [1] and notebook.left_out.size == 4 and notebook.highest_number == 7
}

test "every lesson's design can be built" { expect can_be_built(each(Lesson.all).design()) }

fn compared(numbers: [Size], left: Size?, right: Size?) -> (Size, Size)? {
  notebook_of(numbers.map(poured_at)).pair(left, right).map(((a, b)) => (a.number, b.number))
}

expect compared([1, 2, 5], none, none) == some((2, 5))
expect compared([1, 2, 5], 5, 1) == some((5, 1))
expect compared([1, 2, 5], 5, 3) == some((5, 2))
expect compared([1, 2, 5], 3, 5) == some((2, 5))
expect compared([1, 2, 5], 2, 2) == some((5, 2))
expect compared([4], 4, 4) is none

// ## Several tabs

fn Notebook.pours(self) -> List<Int> { @trials().map(trial => Int(trial.design.plan.pour_rate)) }

fn tied_at(number: Size, rates: [Size]) -> Map<Text, Trial> {
  Map.of(
    rates.map(rate => Trial { ..poured_at(rate), number }),
    trial => (trial_key.of(trial), trial),
  )
}

test "a tie is settled in the same way whatever order it's read in, by numbers that are unused" {
  (last_given, damaged, numbers) =
    each((0, "1-a", [5, 4, 3]), (7, "1-a", [9, 8, 3]), (7, "8-a", [10, 9, 3]))
  notebook = Notebook(tied_at(3, [40, 41, 42]), [damaged], last_given)
  expect notebook.numbers() == numbers and notebook.pours().sorted() == [40, 41, 42]
  expect Notebook(tied_at(3, [42, 40, 41]), [damaged], last_given).trials() == notebook.trials()
}

test "a trial that was saved under its bare number keeps it" {
  var saved = tied_at(10, [40, 41])
  saved["10"] = poured_at(10)
  saved["9-a"] = Trial { ..poured_at(42), number: 10 }
  expect Notebook(saved, [], 0).trials().last() == poured_at(10)
}

test "a tie for the last place keeps both, and the notebook is then full until two have gone" {
  var saved = tied_at(20, [40, 41])
  for number in 1..20 { saved["{number}"] = poured_at(number) }
  for count in [21, 20] {
    notebook = Notebook(saved, [], 20)
    expect notebook.trials().size == count
    expect notebook.look_up(:there_and_back, poured_at(99).design) fails Refusal.full
    _ = saved.swap_remove("{count - 10}")
  }

  expect Notebook(saved, [], 20).look_up(:there_and_back, poured_at(99).design) is none
}

// What one tab has heard of storage, and of the last number that was given.
data Tab { saved: Map<Text, Trial> = Map(), last: Size = 0 }

fn Tab.notebook(self) -> Notebook { Notebook(@saved, [], @last) }

// Each write reaches storage at once, but other tabs only hear of it when they're told to.
data Browser { stored: Tab = Tab {}, tabs: List<Tab> = List.filled(3, Tab {}) }

fn Browser.write(edit self, tab: Size, key: Str, trial: Trial) {
  @tabs[tab].saved[key] = trial
  @stored.saved[key] = trial
}

fn Browser.give(edit self, tab: Size, number: Size) {
  (@tabs[tab].last, @stored.last) = (number, max(@stored.last, number))
}

fn Browser.try_pour(edit self, tab: Size, rate: Size) {
  number = max(@tabs[tab].last, @tabs[tab].notebook().highest_number) + 1
  trial = Trial { ..poured_at(rate), number }
  @give(tab, number)
  @write(tab, trial_key.of(trial), trial)
}

fn Browser.remove(edit self, tab: Size, trial: Trial) {
  @give(tab, max(@tabs[tab].last, @tabs[tab].notebook().highest_number))
  key = @tabs[tab].notebook().key_of(trial.number) else panic("it's listed")
  _ = @tabs[tab].saved.swap_remove(key)
  _ = @stored.saved.swap_remove(key)
}

fn Browser.hear(edit self, tab: Size) {
  @tabs[tab] = @stored
  heard = copy @stored
  for (key, number) in heard.notebook().renumbered(heard.saved) {
    @write(tab, key, Trial { ..heard.saved[key], number })
  }
}

type Deed = try_pour | hear | remove(u8)

test "no trial leaves unless it's removed, however late the tabs hear of each other" (
  deeds: [(u8, Deed); 12],
) {
  set_time_limit(2m)
  var browser = Browser {}, kept = List<Int>()
  for rate, (k, deed) in deeds {
    tab = Int(k % 3)
    listed = browser.tabs[tab].notebook().trials()
    match deed {
      :try_pour => {
        browser.try_pour(tab, rate)
        kept.push(rate)
      }
      :hear => browser.hear(tab)
      :remove(which) if listed.size > 0 => {
        trial = listed[which % listed.size]
        browser.remove(tab, trial)
        kept.retain(it => it != trial.design.plan.pour_rate)
      }
      :remove(_) => {}
    }

    expect browser.stored.notebook().pours().sorted() == kept
  }

  for tab in 0..3 { browser.hear(tab) }
  for tab in browser.tabs {
    expect tab.notebook().trials() == browser.stored.notebook().trials()
    expect tab.notebook().renumbered(tab.saved) == []
  }
}

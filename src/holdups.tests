import ./helpers { id, revision }

type Desk { drafts: Map<Id, Latest> = Map(), approved: Approved = Map() }

fn Desk.save(edit self, name: Str, language: Language, source: Str) {
  edit latest = @drafts.get_or_insert(id(name), Latest {})
  edit draft = if language is :en { latest.english } else { latest.french }
  number = if draft is :written(last) { last.number + 1 } else { 1 }
  draft = :written(revision(number, source))
}

fn Desk.approve(edit self, name: Str, source: Str) {
  for language in Language.all { @save(name, language, source) }
  Latest { english: :written(english), french: :written(french) } =
    @drafts[id(name)] else panic("both were just saved")
  @approved.get_or_insert(id(name), []).push(Pair(english, french))
}

fn Desk.ranked(self) -> List<Holdup> { rank(@drafts, @approved, edition.assemble(@approved)) }

fn holdup(name: Str, need: Need, words: Int, entries: Int) -> Holdup {
  Holdup { id: id(name), need, words, entries }
}

test "a short term that holds up long sections outranks a longer translation" {
  var desk = Desk {}
  desk.save("term:child", :en, "child")
  desk.approve("fees", "Fees\nfor a [[term:child]]")
  desk.approve("refunds", "Refunds\nof [[fees]]")
  desk.save("appeals", :fr, "Appels\nun deux trois quatre")
  expect desk.ranked()
    == [holdup("term:child", :translate(:en, 1), 8, 3), holdup("appeals", :translate(:fr, 1), 5, 1)]
}

test "a new draft of a live entry holds up only itself" {
  var desk = Desk {}
  desk.approve("fees", "Fees")
  desk.approve("refunds", "Refunds\n[[fees]]")
  expect desk.ranked().is_empty()
  desk.save("fees", :en, "Late fees")
  expect desk.ranked() == [holdup("fees", :translate(:en, 2), 2, 1)]
  desk.save("fees", :fr, "Droits de retard")
  expect desk.ranked() == [holdup("fees", :approve(2, 2), 3, 1)]
  desk.save("fees", :en, "Fees")
  expect desk.ranked() == [holdup("fees", :translate(:fr, 2), 3, 1)]
}

test "a later draft isn't blamed for what waits on its entry's held pair" {
  var desk = Desk {}
  desk.approve("a", "A\n[[b]]")
  desk.approve("b", "B\n[[c]]")
  desk.save("b", :en, "B\n[[c]] [[d]]")
  expect desk.ranked()
    == [holdup("c", :write, 5, 3), holdup("d", :write, 3, 2), holdup("b", :translate(:en, 2), 3, 1)]
}

test "drafts that refer to each other hold each other up, and a tie goes by id" {
  var desk = Desk {}
  desk.save("b", :en, "B\n[[a]]")
  desk.save("a", :fr, "A\n[[b]] [[a]]")
  expect desk.ranked()
    == [holdup("a", :translate(:fr, 1), 5, 2), holdup("b", :translate(:en, 1), 5, 2)]
}

type Place = Int where 0 <= it < 5
data Step { entry: Place, targets: List<Place>, only_in: Language? }

fn desk_after(steps: [Step]) -> Desk {
  var desk = Desk {}
  for step in steps {
    source = "Title\n" + step.targets.first_items(2).map(target => "[[{target}]] ").join("")
    if step.only_in is some(language) {
      desk.save("{step.entry}", language, source)
    } else {
      desk.approve("{step.entry}", source)
    }
  }

  desk
}

test "doing every listed job publishes every latest draft" (steps: List<Step>) {
  var desk = desk_after(steps)
  for job in desk.ranked() {
    latest = desk.drafts.get(job.id) else Latest {}
    draft = if job.need is :translate(:fr, _) { latest.french } else { latest.english }
    desk.approve("{job.id}", if draft is :written(it) { it.wording.source } else { "New" })
  }

  chosen = edition.assemble(desk.approved)
  expect desk.ranked().is_empty() and held_back(desk.approved, chosen).is_empty()
  for name, latest in desk.drafts {
    expect latest.english is :written(draft)
      and chosen.pairs[name].english.wording.source == draft.wording.source
  }
}

// With one step for each entry, a job holds up just what's unpublished when all the others are
// done.
test "a job's count is what would still wait if only it were left" (all_steps: List<Step>) {
  steps = Map.of(all_steps, step => (step.entry, step)).values()
  for job in desk_after(steps).ranked() {
    var desk = desk_after(steps.filter_map(step => {
      if id("{step.entry}") == job.id { none } else { Step { ..step, only_in: none } }
    }))

    for name in ["0", "1", "2", "3", "4"] {
      if id(name) != job.id and not desk.drafts.has(id(name)) { desk.approve(name, "New") }
    }

    chosen = edition.assemble(desk.approved)
    waiting = steps.filter(step => not chosen.pairs.has(id("{step.entry}")))
    expect job.entries == 5 - chosen.pairs.size
    expect job.words == waiting.sum(step => 1 + min(step.targets.size, 2))
  }
}

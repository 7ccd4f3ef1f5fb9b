import ./helpers { id, revision }

type Desk {
  drafts: Map<Id, Latest> = Map(),
  approved: Approved = Map(),  // just the pairs that remain
  removed: Removals = Removals(),
}

fn Desk.draft(self, entry: Id, language: Language) -> Draft {
  latest = @drafts.get(entry) else return :absent
  if language is :en { latest.english } else { latest.french }
}

fn Desk.put(edit self, entry: Id, language: Language, draft: Draft) {
  edit latest = @drafts.get_or_insert(entry, Latest {})
  if language is :en { latest.english = draft } else { latest.french = draft }
}

// The latest revision's number, or 0 if there's none.
fn Desk.number(self, entry: Id, language: Language) -> Int {
  match @draft(entry, language) {
    :absent => 0
    :malformed(number) => number
    :written(last) => last.number
  }
}

fn Desk.save(edit self, name: Str, language: Language, source: Str) {
  @put(id(name), language, :written(revision(@number(id(name), language) + 1, source)))
}

// Returns the revision that a step names, which has to be the latest.
fn Desk.named(self, entry: Id, language: Language, number: Int) -> Revision {
  :written(draft) = @draft(entry, language) else panic("a step names a readable revision")
  expect draft.number == number
  draft
}

// Like the command, this fails if the two revisions refer to different entries.
fn Desk.approve_latest(edit self, entry: Id) {
  [english, french] = Language.all.map(side => @named(entry, side, @number(entry, side)))[..]
    else panic("there are two languages")
  @approved.get_or_insert(entry, []).push(Pair(english, french))
}

fn Desk.approve(edit self, name: Str, source: Str) {
  for language in Language.all { @save(name, language, source) }
  if not @removed.is_retired(id(name)) { @approve_latest(id(name)) }
}

fn Desk.withdraw_newest(edit self, name: Str) {
  edit pairs = @approved.get(id(name)) else return
  @removed = @removed.after(:withdraw(Listing.of(id(name), pairs.pop() else return)))
}

fn Desk.retire(edit self, name: Str) {
  _ = @approved.swap_remove(id(name))
  @removed = @removed.after(:retire(id(name)))
}

fn Desk.ranked(self) -> List<Holdup> {
  rank(@drafts, @approved, edition.assemble(@approved), @removed)
}

fn holdup(name: Str, need: Need, words: Int, entries: Int) -> Holdup {
  Holdup { id: id(name), need, words, entries }
}

test "a short term that holds up long sections outranks a longer translation" {
  var desk = Desk {}
  desk.save("term:child", :en, "child")
  desk.approve("fees", "Fees\nfor a [[term:child]]")
  desk.approve("refunds", "Refunds\nof [[fees]]")
  desk.save("appeals", :fr, "Appels\nun deux trois quatre")
  expect desk.ranked()
    == [holdup("term:child", :translate(:en, 1), 8, 3), holdup("appeals", :translate(:fr, 1), 5, 1)]
}

test "a new draft of a live entry holds up only itself" {
  var desk = Desk {}
  desk.approve("fees", "Fees")
  desk.approve("refunds", "Refunds\n[[fees]]")
  expect desk.ranked().is_empty()
  desk.save("fees", :en, "Late fees")
  expect desk.ranked() == [holdup("fees", :translate(:en, 2), 2, 1)]
  desk.save("fees", :fr, "Droits de retard")
  expect desk.ranked() == [holdup("fees", :approve(2, 2), 3, 1)]
  desk.save("fees", :en, "Fees")
  expect desk.ranked() == [holdup("fees", :translate(:fr, 2), 3, 1)]
}

test "a later draft isn't blamed for what waits on its entry's held pair" {
  var desk = Desk {}
  desk.approve("a", "A\n[[b]]")
  desk.approve("b", "B\n[[c]]")
  desk.save("b", :en, "B\n[[c]] [[d]]")
  expect desk.ranked()
    == [holdup("c", :write, 5, 3), holdup("d", :write, 3, 2), holdup("b", :translate(:en, 2), 3, 1)]
}

test "drafts that refer to each other hold each other up, and a tie goes by id" {
  var desk = Desk {}
  desk.save("b", :en, "B\n[[a]]")
  desk.save("a", :fr, "A\n[[b]] [[a]]")
  expect desk.ranked()
    == [holdup("a", :translate(:fr, 1), 5, 2), holdup("b", :translate(:en, 1), 5, 2)]
}

test "drafts that refer to different entries aren't listed as ready to approve" {
  var desk = Desk {}
  desk.approve("appeals", "Appeals")
  desk.save("fees", :en, "Fees\n[[appeals]]")
  desk.save("fees", :fr, "Droits")
  mismatch = Mismatch { only_english: [id("appeals")], only_french: [] }
  expect desk.ranked() == [holdup("fees", :reconcile(1, 1, mismatch), 2, 1)]
  desk.save("fees", :fr, "Droits\n[[appeals|appels]]")
  expect desk.ranked() == [holdup("fees", :approve(1, 2), 2, 1)]
}

test "withdrawn numbers aren't listed as ready to approve" {
  var desk = Desk {}
  desk.approve("fees", "Fees")
  desk.approve("fees", "Late fees")
  desk.withdraw_newest("fees")
  expect desk.ranked() == [holdup("fees", :replace(2, 2), 2, 1)]
  desk.save("fees", :fr, "Droits de retard")
  expect desk.ranked() == [holdup("fees", :approve(2, 3), 3, 1)]
}

test "a retired entry isn't listed, and its drafts ask for nothing" {
  var desk = Desk {}
  desk.approve("rebate", "Rebate\n[[forms]]")
  desk.save("rebate", :en, "Rebate\n[[appeals]]")
  desk.put(id("rebate"), :fr, :malformed(1))
  desk.retire("rebate")
  expect desk.ranked().is_empty()
}

test "an entry is asked to drop retired entries until its latest wording has none" {
  var desk = Desk {}
  for name in ["term:a", "2.10", "2.9"] { desk.retire(name) }
  desk.approve("apply", "Apply\n[[term:a]] [[2.10]]")
  if each(false, true) { desk.drafts = Map() }
  expect desk.ranked() == [holdup("apply", :unlink(id("2.10")), 3, 1)]

  // These two refer to different entries as well, which is the lesser problem.
  desk.put(id("apply"), :en, :written(revision(2, "Apply\n[[term:a]]")))
  desk.put(id("apply"), :fr, :written(revision(2, "Demande\n[[2.9]] [[2.10]]")))
  expect desk.ranked() == [holdup("apply", :unlink(id("2.9")), 3, 1)]
  desk.put(id("apply"), :fr, :malformed(2))
  expect desk.ranked() == [holdup("apply", :repair(:fr, 2), 3, 1)]
  desk.put(id("apply"), :fr, :absent)
  desk.save("apply", :en, "Apply")
  expect desk.ranked() == [holdup("apply", :translate(:en, 3), 3, 1)]
}

type Place = Int where 0 <= it < 5

type Action =
  | approve
  | save(Language)
  | edit_in_place(Language)
  | break_in_place(Language)
  | withdraw
  | retire

data Step { entry: Place, targets: List<Place>, action: Action }

fn links_to(targets: [Id]) -> Text { targets.map(target => " [[{target}]]").join("") }

fn desk_after(steps: [Step]) -> Desk {
  var desk = Desk {}
  for step in steps {
    name = "{step.entry}"
    source = "Title\n" + links_to(step.targets.first_items(2).map(target => id("{target}")))
    match step.action {
      :approve => desk.approve(name, source)
      :save(language) => desk.save(name, language, source)
      :edit_in_place(language) => desk.put(
        id(name),
        language,
        :written(revision(max(desk.number(id(name), language), 1), source)),
      )
      :break_in_place(language) =>
        desk.put(id(name), language, :malformed(max(desk.number(id(name), language), 1)))
      :withdraw => desk.withdraw_newest(name)
      :retire => desk.retire(name)
    }
  }

  desk
}

// Does just what the list says. It saves nothing that the step doesn't ask for.
fn Desk.take_step(edit self, job: Holdup) {
  name = "{job.id}"
  expect not @removed.is_retired(job.id)
  match job.need {
    :write => {
      expect Language.all.all(language => @draft(job.id, language) is :absent)
      for language in Language.all { @save(name, language, "New") }
    }
    :translate(from, number) =>
      @save(name, from.other(), "Translated " + @named(job.id, from, number).wording.source)
    :approve(english, french) => {
      expect @number(job.id, :en) == english and @number(job.id, :fr) == french
      expect not @removed.is_withdrawn(Listing { id: job.id, english, french })
    }
    :replace(english, french) => {
      expect @removed.is_withdrawn(Listing { id: job.id, english, french })
      @save(name, :fr, "Corrected " + @named(job.id, :fr, french).wording.source)
    }
    :unlink(retired) => {
      targets = @latest_targets(job.id)
      expect @removed.is_retired(retired) and targets.has(retired)
      kept = links_to(targets.filter(target => not @removed.is_retired(target)))
      for language in Language.all { @save(name, language, "Unlinked\n{kept}") }
    }
    :reconcile(english, french, mismatch) => {
      expect not (mismatch.only_english + mismatch.only_french).is_empty()
      @save(name, :en, @named(job.id, :en, english).wording.source + links_to(mismatch.only_french))
      @save(name, :fr, @named(job.id, :fr, french).wording.source + links_to(mismatch.only_english))
    }
    :repair(language, number) => {
      expect @draft(job.id, language) == :malformed(number)
      @save(name, language, "Mended\n" + links_to(@references_to_restore(job.id, language)))
      return
    }
  }

  @approve_latest(job.id)
}

// What the drafts that aren't in the newest pair refer to, or else what that pair does.
fn Desk.latest_targets(self, entry: Id) -> List<Id> {
  newest = (@approved.get(entry) else []).last()
  var unpaired = List<Revision>()
  for language in Language.all {
    :written(draft) = @draft(entry, language) else continue
    if newest?.side(language).wording.source != draft.wording.source { unpaired.push(draft) }
  }

  if unpaired.is_empty() and newest is some(paired) { return paired.references().keys() }
  unpaired.flat_map(draft => draft.wording.references.keys())
}

// A mended draft gets the other language's references, or else those that were last approved.
fn Desk.references_to_restore(self, entry: Id, language: Language) -> List<Id> {
  if @draft(entry, language.other()) is :written(other) { return other.wording.references.keys() }
  last = (@approved.get(entry) else return []).last() else return []
  last.references().keys()
}

// An entry takes at most three steps: a repair in each language, and then an approval.
fn Desk.do_jobs(edit self, entries: [Id]) {
  for _ in 0..3 {
    for job in @ranked() {
      if entries.has(job.id) { @take_step(job) }
    }
  }
}

test "no listed step is refused, and doing them all publishes every latest draft" (
  steps: List<Step>,
) {
  var desk = desk_after(steps)
  desk.do_jobs(desk.ranked().map(job => job.id))

  chosen = edition.assemble(desk.approved)
  expect desk.ranked().is_empty() and held_back(desk.approved, chosen).is_empty()
  for name, latest in desk.drafts {
    if desk.removed.is_retired(name) { continue }
    expect latest.english is :written(english)
      and chosen.pairs[name].english.wording.source == english.wording.source
    expect latest.french is :written(french)
      and chosen.pairs[name].french.wording.source == french.wording.source
  }
}

// With one step for each entry, a job holds up just what's unpublished when all the others are
// done.
test "a job's count is what would still wait if only it were left" (all_steps: List<Step>) {
  readable = all_steps.filter(step => step.action is :approve | :save(_) | :edit_in_place(_))
  steps = Map.of(readable, step => (step.entry, step)).values()
  for job in desk_after(steps).ranked() {
    var desk = desk_after(steps.filter_map(step => {
      if id("{step.entry}") == job.id { none } else { Step { ..step, action: :approve } }
    }))

    for name in ["0", "1", "2", "3", "4"] {
      if id(name) != job.id and not desk.drafts.has(id(name)) { desk.approve(name, "New") }
    }

    chosen = edition.assemble(desk.approved)
    waiting = steps.filter(step => not chosen.pairs.has(id("{step.entry}")))
    expect job.entries == 5 - chosen.pairs.size
    expect job.words == waiting.sum(step => 1 + min(step.targets.size, 2))
  }
}

test "an entry with two ways to go out isn't held up by either" {
  var desk = Desk {}
  desk.approve("a", "A\n[[x]]")
  desk.approve("a", "A\n[[y]]")
  desk.approve("b", "B\none two three four five six [[a]]")
  desk.save("x", :en, "X")
  desk.save("y", :en, "Y")
  expect desk.ranked()
    == [holdup("y", :translate(:en, 1), 3, 2), holdup("x", :translate(:en, 1), 1, 1)]

  // Once both ways lead through y, b does wait for it.
  desk.save("x", :en, "X\n[[y]]")
  expect desk.ranked()
    == [holdup("y", :translate(:en, 1), 13, 4), holdup("x", :translate(:en, 2), 2, 1)]
}

test "a later draft that drops a reference is a way out too" {
  var desk = Desk {}
  desk.approve("a", "A\n[[x]]")
  desk.approve("b", "B\n[[a]]")
  desk.save("a", :en, "A")
  desk.save("x", :en, "X")
  expect desk.ranked()
    == [holdup("a", :translate(:en, 2), 2, 1), holdup("x", :translate(:en, 1), 1, 1)]
}

// The words of the entry's newest pair if that isn't live, or of a draft that isn't in that pair.
fn Desk.unpublished_words(self, entry: Id) -> Int {
  newest = (@approved.get(entry) else []).last()
  is_live = edition.assemble(@approved).pairs.get(entry) == newest
  var longest = 0
  for language in Language.all {
    paired = newest?.side(language).wording
    if paired is some(text) and not is_live { longest = max(longest, text.word_count()) }
    if @draft(entry, language) is :written(draft) and paired?.source != draft.wording.source {
      longest = max(longest, draft.wording.word_count())
    }
  }

  longest
}

// This really does the other jobs, and asks `assemble` what's still not out.
fn Desk.check_counts(self) {
  jobs = @ranked()
  for job in jobs {
    var rest = copy self
    rest.do_jobs(jobs.map(other => other.id).filter(other => other != job.id))
    chosen = edition.assemble(rest.approved)
    var waiting = Set.of([job.id])
    for entry, pairs in rest.approved {
      if chosen.pairs.get(entry) != pairs.last() { waiting.add(entry) }
    }

    expect job.entries == waiting.size
    expect job.words == waiting.keys().sum(entry => @unpublished_words(entry))
  }
}

test "a job's count is what would still wait after all the others, whatever came before" (
  steps: List<Step>,
) {
  desk_after(steps.first_items(16)).check_counts()
}

// Generated steps seldom leave two held pairs that something else waits for, so this tries them
// all.
test "the counts are right for each way that an entry can have two pairs and a draft" {
  bodies = ["", "[[x]]", "[[y]]", "[[x]] [[y]]", "[[b]] [[x]]"]
  var desk = Desk {}
  desk.approve("a", "First\n{each(bodies)}")
  desk.approve("a", "Second pair\n{each(bodies)}")
  if each(false, true) { desk.save("a", :fr, "Brouillon\n{each(bodies)}") }
  desk.approve("b", "B\none two three [[a]]")
  if each(false, true) { desk.save("x", :en, "X") }
  desk.save("y", :en, each("Y", "Y\n[[x]]"))
  desk.check_counts()
}

test "the counts are right for each way that two pairs and a draft can meet a removal" {
  bodies = ["", "[[x]]", "[[gone]]", "[[x]] [[gone]]"]
  var desk = Desk {}
  desk.approve("a", "First\n{each(bodies)}")
  desk.approve("a", "Second pair\n{each(bodies)}")
  if each(false, true) { desk.withdraw_newest("a") }
  if each(false, true) { desk.save("a", :fr, "Brouillon\n{each(bodies)}") }
  desk.approve("b", "B\none two three [[a]]")
  desk.approve("gone", "Gone\n[[y]]")
  desk.retire("gone")
  desk.check_counts()
}

// Each entry refers to the next and to one elsewhere, and every third has an older pair too.
test "the counts are right when there are many jobs" {
  set_time_limit(120s)
  size = each(63, 64, 65, 130)
  var desk = Desk {}
  for at in 0..size {
    if at % 3 == 0 { desk.approve("{at}", "Old\n[[{(at + 2) % size}]]") }
    desk.save(
      "{at}",
      :en,
      "New\n{"word ".repeat(at)}[[{min(at + 1, size - 1)}]] [[{at * 7 % size}]]",
    )
  }

  expect desk.ranked().size == size
  desk.check_counts()
}

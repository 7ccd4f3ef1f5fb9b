// Runs generated sequences of commands, and compares what readers get with a plain model.
import io
import server/scenarios { main_host, power_loss, read_file, remove_file, write_file }
import ../entry { Language }
import ../main { with_workspace }
import ./helpers/disk { live_files, live_number, names_in, restore_next, rewind_to_step }
import ./helpers/editor { both, refusal }
import ./helpers/messages { discarded }

type Place = Int where 0 <= it < 3
type Small = Int where 1 <= it <= 2

type Action =
  | save(Place, Language, target: Place?)
  | edit_in_place(Place, Language, Small, target: Place?)
  | approve(Place, english: Small, french: Small)
  | revise_and_approve(Place, target: Place?)
  | lose_approvals(count: Small)
  | withdraw(Place, Small, accept_knock_on: Bool)
  | retire(Place, accept_knock_on: Bool)
  | reinstate(Place)
  | publish(accept_loss: Bool)
  | publish_only(Place)
  | interrupt_publish  // It stops just before the switch.
  | restore_next       // It puts back the link that the last interrupted publish left.
  | recover

type Actions = List<Action> where it.size <= 12

// Each text has a title that no other has, and at most one reference.
data ModelText { title: Text, target: Place? }

data ModelPair {
  entry: Place,
  numbers: (Int, Int),
  english: ModelText,
  french: ModelText,
  backup: Text?,  // the entry's file of approvals, as it was before this one
}

// What the editors did, kept in plain lists.
type Model {
  texts: Map<(Place, Language), List<ModelText>> = Map(),
  pairs: List<ModelPair> = [],
  live: List<ModelPair> = [],
  interrupted: (Int, List<ModelPair>)? = none,  // the last such edition's number and pairs
  has_next: Bool = false,
  ever_approved: List<ModelPair> = [],
  taken_back: List<ModelPair> = [],  // each wording that was withdrawn, and not approved since
  withdrawn: Set<(Place, (Int, Int))> = Set(),  // the same for each pair of numbers
  ever_withdrawn: Set<(Place, (Int, Int))> = Set(),
  retired: Set<Place> = Set(),
}

fn ModelPair.key(self) -> (Place, (Int, Int)) { (@entry, @numbers) }
fn ModelPair.name(self) -> Text { "en {@numbers.0} = fr {@numbers.1}" }

fn ModelPair.is_same(self, other: ModelPair) -> Bool {
  @key() == other.key() and @english == other.english and @french == other.french
}

fn Model.remaining(self) -> List<ModelPair> {
  @pairs.filter(
    kept => not @retired.has(kept.entry) and not @taken_back.any(gone => gone.is_same(kept))
  )
}

fn ModelText.source(self) -> Text {
  if @target is some(target) { "{@title}\n[[{target}]]" } else { @title }
}

fn Model.save(edit self, entry: Place, language: Language, text: ModelText) -> Int {
  edit texts = @texts.get_or_insert((entry, language), [])
  texts.push(text)
  expect both("save {entry} {language.name} -", text.source())
    == "Saved {entry} as {language.name} {texts.size}.\n"
  texts.size
}

fn Model.approve(edit self, entry: Place, english_number: Int, french_number: Int) {
  command = "approve {entry} --en {english_number} --fr {french_number}"
  if @texts.get((entry, :en))?.get(english_number - 1) is some(english)
      and @texts.get((entry, :fr))?.get(french_number - 1) is some(french)
      and english.target == french.target
      and not @retired.has(entry) {
    backup = read_file("guide/approvals/section-{entry}.json")
    _ = both(command)
    approved = ModelPair {
      entry,
      numbers: (english_number, french_number),
      english,
      french,
      backup,
    }

    @pairs.push(approved)
    @ever_approved.push(approved)
    @taken_back.retain(gone => not gone.is_same(approved))
    _ = @withdrawn.swap_remove(approved.key())
  } else {
    _ = refusal(command)
  }
}

fn Model.has_saved(self, entry: Place) -> Bool {
  Language.all.any(language => @texts.has((entry, language)))
}

fn Model.withdraw(edit self, entry: Place, number: Int, accept_knock_on: Bool) {
  command = "withdraw {entry} --en {number} --fr {number}"
  key = (entry, (number, number))
  if not @ever_withdrawn.has(key) and not (@pairs + @live).any(known => known.key() == key) {
    expect refusal(command).ends_with("was never approved")
    return
  }

  var later = copy self
  later.taken_back.append(@ever_approved.filter(approved => approved.key() == key))
  later.withdrawn.add(key)
  later.ever_withdrawn.add(key)
  @take_back(entry, command, accept_knock_on, later)
}

fn Model.retire(edit self, entry: Place, accept_knock_on: Bool) {
  var later = copy self
  later.retired.add(entry)
  @take_back(entry, "retire {entry}", accept_knock_on, later)
}

// The model becomes `later`, unless the command has to be refused.
fn Model.take_back(edit self, entry: Place, command: Str, accept_knock_on: Bool, later: Model) {
  var lines = "", others = List<Place>()
  for other in 0..3 {
    was = @edition().get(other) else continue
    now = later.edition().get(other)
    if now is some(shown) and shown.is_same(was) { continue }
    lines.add(
      if now is some(older) {
        "{other} will go back to {older.name()}.\n"
      } else {
        "{other} will be left out.\n"
      }
    )
    if other != entry { others.push(other) }
  }

  if accept_knock_on or others.is_empty() {
    said = both(if accept_knock_on { "{command} --accept-knock-on" } else { command })
    expect said.cut('\n').1 == lines
    self = later
  } else {
    message = refusal(command)
    expect [0, 1, 2].all(other => message.contains(" {other} would ") == others.has(other))
  }
}

fn Model.lose_last_approval(edit self) {
  gone = @pairs.pop() else return
  path = "guide/approvals/section-{gone.entry}.json"
  if gone.backup is some(text) { write_file(path, text) } else { remove_file(path) }
}

// Lists the live pairs that have lost their approval, as the program should name them.
fn Model.lost(self) -> List<Text> {
  @live
    .filter(shown => not @retired.has(shown.entry) and not @withdrawn.has(shown.key()))
    .filter(shown => not @remaining().any(kept => kept.key() == shown.key()))
    .map(shown => "{shown.entry} (en {shown.numbers.0} = fr {shown.numbers.1})")
}

// Each round strikes out the entries that refer to a missing one. By the fourth, none is left.
fn Model.edition(self) -> Map<Place, ModelPair> {
  var chosen = Map.of(@remaining(), approved => (approved.entry, approved))
  for _ in 0..4 {
    usable = @remaining().filter(
      approved => approved.english.target is none
        or chosen.keys().any(entry => entry == approved.english.target)
    )
    oldest_first = usable.sorted_by(approved => approved.numbers.0 + approved.numbers.1)
    chosen = Map.of(oldest_first, approved => (approved.entry, approved))
  }

  chosen
}

fn Model.publish_only(edit self, entry: Place) {
  command = "publish --only {entry}"
  own = @remaining().filter(kept => kept.entry == entry)
  oldest_first = own.sorted_by(kept => kept.numbers.0 + kept.numbers.1)
  others = @live.filter(shown => shown.entry != entry)
  if oldest_first.last() is some(newest) {
    if @live.any(shown => shown.is_same(newest)) {
      expect both(command) == "{entry} ({newest.name()}) is already live.\n"
      return
    }

    wanted = others + [newest]
    target = newest.english.target
    if @lost().is_empty()
        and others.all(shown => @remaining().any(kept => kept.is_same(shown)))
        and (target is none or wanted.any(shown => shown.entry == target)) {
      expect both(command).starts_with("Published {entry} ({newest.name()}) in edition ")
      @live = wanted.sorted_by(shown => shown.entry)
      @check_live()
      return
    }
  }

  expect refusal(command).starts_with("can't publish only {entry}: ")
}

fn Model.interrupt_publish(edit self) {
  was = live_number()
  _ = both("publish --accept-loss")
  if live_number() == was { return }
  @interrupted = (live_number(), @edition().values().sorted_by(shown => shown.entry))
  @has_next = true
  rewind_to_step(3, earlier: was)

  // The power is cut after each action, and that mustn't undo the rewind.
  main_host().run_function(() => io.Folder.open_to_edit("guide").sync())
}

// Returns whether readers get the edition that was waiting.
fn Model.recover(edit self) -> Bool {
  (number, staged) = @interrupted else return false
  if not replace(edit @has_next, false) { return false }

  // If numbers were ever withdrawn, only an approval can tell which wording they stand for.
  is_finished = number > live_number()
    and staged.all(
      shown => not @retired.has(shown.entry)
        and (not @ever_withdrawn.has(shown.key()) or @remaining().any(kept => kept.is_same(shown)))
    )

  expect both("recover").starts_with(if is_finished { "Finished" } else { discarded })
  if is_finished {
    @live = staged
    @check_live()
  }

  is_finished
}

fn Model.check_live(self) {
  files = live_files()
  chosen = Map.of(@live, shown => (shown.entry, shown))
  expect files.size == 3 + 2 * chosen.size
  for entry, approved in chosen {
    for language in Language.all {
      var body = ""
      if approved.english.target is some(target) {
        body = "<p><a href=\"./section-{target}.html\">{chosen[target].title(language)}</a></p>\n"
      }

      expect files["{language.name}/section-{entry}.html"].contains(
        "<h1>{approved.title(language)}</h1>\n{body}</main>"
      )
    }
  }
}

fn ModelPair.title(self, language: Language) -> Str {
  if language is :en { @english.title } else { @french.title }
}

fn check_against_model(actions: [Action]) {
  with_workspace(() => {
    var model = Model {}, published = live_files()
    for step, action in actions + [:publish(false)] {
      if action is :recover | :publish(_) | :publish_only(_) | :interrupt_publish {
        if model.recover() { published = live_files() }
      }

      match action {
        :save(entry, language, target) =>
          _ = model.save(entry, language, ModelText { title: "Saved {step}", target })
        :edit_in_place(entry, language, number, target) => {
          edit texts = model.texts.get((entry, language)) else continue
          if number > texts.size { continue }
          texts[number - 1] = ModelText { title: "Edited {step}", target }
          write_file(
            "guide/drafts/section-{entry}/{language.name}-{number}.txt",
            texts[number - 1].source(),
          )
        }
        :approve(entry, english, french) => model.approve(entry, english, french)
        :revise_and_approve(entry, target) => {
          english = model.save(entry, :en, ModelText { title: "English {step}", target })
          french = model.save(entry, :fr, ModelText { title: "Français {step}", target })
          model.approve(entry, english, french)
        }
        :lose_approvals(count) => for _ in 0..count { model.lose_last_approval() }
        :retire(entry, _) | :reinstate(entry) if not model.has_saved(entry) =>
          _ = refusal("{if action is :reinstate(_) { "reinstate" } else { "retire" }} {entry}")
        :withdraw(entry, number, accept_knock_on) => model.withdraw(entry, number, accept_knock_on)
        :retire(entry, accept_knock_on) => model.retire(entry, accept_knock_on)
        :reinstate(entry) => {
          _ = both("reinstate {entry}")
          _ = model.retired.swap_remove(entry)
        }
        :publish(false) if not model.lost().is_empty() => {
          editions = names_in("guide/editions")
          message = refusal("publish")
          expect model.lost().all(named => message.contains(named))
          expect message.count(" = fr ") == model.lost().size
          expect names_in("guide/editions") == editions
          expect both("status").contains("their approval:\n{model.lost().join("\n")}\n\n")
        }
        :publish(accept_loss) => {
          _ = both(if accept_loss { "publish --accept-loss" } else { "publish" })
          model.live = model.edition().values().sorted_by(shown => shown.entry)
          model.check_live()
          published = live_files()
        }
        :publish_only(entry) => {
          was = copy model.live
          model.publish_only(entry)
          if model.live != was { published = live_files() }
        }
        :interrupt_publish => model.interrupt_publish()
        :restore_next => if model.interrupted is some((number, _)) and not model.has_next {
          restore_next("editions/{number}")
          model.has_next = true
        }
        :recover => {}
      }

      power_loss()
      expect live_files() == published
    }
  })
}

test "readers get just what a plain list of approvals says, and only at a publish" (
  actions: Actions,
) with scenarios {
  set_time_limit(120s)
  check_against_model(actions)
}

// A run that starts from nothing seldom has much to withdraw, or anything that refers to it.
test "readers get what the model says, starting from live entries that refer to each other" (
  actions: Actions,
) with scenarios {
  set_time_limit(120s)
  start: List<Action> = [
    :revise_and_approve(0, none),
    :revise_and_approve(1, none),
    :revise_and_approve(2, 1),
    :revise_and_approve(1, 0),
    :revise_and_approve(0, 2),
    :publish(false),
  ]
  check_against_model(start + actions)
}

// Random runs seldom approve other wording under the live numbers, and then publish one entry.
test "readers get what the model says while each live entry has a change waiting" (
  actions: Actions,
  first: Place,
  last: Place,
) with scenarios {
  set_time_limit(120s)
  start: List<Action> = [
    :revise_and_approve(0, none),
    :revise_and_approve(1, 0),
    :publish(false),
    :edit_in_place(1, :fr, 1, 0),
    :approve(1, 1, 1),
    :revise_and_approve(0, 1),
    :revise_and_approve(2, 1),
    :publish_only(first),
  ]
  check_against_model(start + actions + [:publish_only(last)])
}

// Random runs seldom take back what an interrupted publish has, and then think better of it.
test "readers get what the model says while an interrupted publish waits" (
  actions: Actions,
  entry: Place,
  number: Small,
  is_edited: Bool,
) with scenarios {
  set_time_limit(120s)
  var start: List<Action> = [
    :revise_and_approve(0, none),
    :revise_and_approve(1, none),
    :publish(false),
    :revise_and_approve(1, none),
    :revise_and_approve(2, none),
    :interrupt_publish,
    :withdraw(entry, number, true),
  ]
  if is_edited { start.push(:edit_in_place(entry, :fr, number, none)) }
  if each(false, true) { start.push(:approve(entry, number, number)) }
  check_against_model(start + actions + [:restore_next])
}
